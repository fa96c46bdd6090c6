// Checks places against the proof copy itself, as a proofreader would count them.
import random
import server/scenarios
import ./school { passage, School, with_server }

data Origin { passage: Int, word: Int }

// No two words are alike, so `origins` can tell where each word of the proof came from.
fn draw_braille(
  edit rng: random.Rng,
  passage_number: Int,
  edit origins: Map<Text, Origin>,
) -> Text {
  gaps: List<Text> = [" ", " ", " ", " ".repeat(25), "\n", "\n  ", " \n\n"]
  var cells: Text = if rng.below(3) == 0 { gaps[rng.below(gaps.size)] } else { "" }
  for word in 1..=rng.below(8) {
    serial = origins.size.to_radix(2, 7).replace("0", "⠁").replace("1", "⠃")
    text = serial + "⠉".repeat(rng.below(14))
    origins[text] = Origin { passage: passage_number, word }
    cells.add(text + gaps[rng.below(gaps.size)])
  }

  cells
}

// Marks a line of the proof, and returns how each of its items in the worklist has to begin.
fn mark_row(
  school: School,
  place: Place,
  page: Int,
  row: Str,
  origins: Map<Text, Origin>,
) -> List<Text> {
  reply = school.mark(place.sheet, place.line, chapter: 2)
  if row.is_empty() and reply.status() == 400 { return [] }  // It's the padding.
  expect reply.int_at("page") == page and reply.text_at("braille") == row

  words: List<Origin> = row.split_text("\u{2800}").filter_map(word => origins.get(word))
  if words.first() is some(first) {
    expect Origin { passage: reply.int_at("passage"), word: reply.int_at("word") } == first
  } else {
    expect not reply.contains(`"word"`) and reply.contains(`"passage"`) == row.is_empty()
  }

  start = "Sheet {place.sheet}, line {place.line}. Print page {page}, revision 1."
  words.map(it => "{start} Passage {it.passage}, finding {it.word}.")
    + ["{start} Correction {reply.int_at("number")}"]
}

test "each line is marked as the proof has it, and listed there with its findings" (seed: u64)
    with scenarios {
  set_time_limit(120s)
  var rng = random.new(seed)
  format = Format { cells_per_line: 20 + rng.below(20), lines_per_sheet: 10 + rng.below(5) }
  with_server(() => {
    // With no print, each braille word has a finding.
    school = School.open_in_format([(1, 1), (2, 4)], format)
    var origins = Map<Text, Origin>()
    for number in 1..=4 {
      passages = List.filled_by(
        rng.below(4),
        at => passage("", draw_braille(edit rng, at + 1, edit origins)),
      )
      expect school.submit(number, passages).status() == 200
    }

    file = school.fetch("/chapters/2/proof?encoding=unicode", school.proofreader).body
    var page = 1, starts = List<Text>()
    for sheet, text in file.trim_suffix("\u{c}").split('\u{c}').list() {
      for line, row in text.lines()[..format.lines_per_sheet - 1] {
        if row.starts_with("⠤") { page += 1 }
        starts.append(
          mark_row(school, Place { sheet: sheet + 1, line: line + 1 }, page, row, origins)
        )
      }
    }

    worklist = school.worklist(2).body
    items = worklist.lines()[1..]
    expect items.size == starts.size
    for at, start in starts { expect items[at].starts_with(start) }
  })
}
