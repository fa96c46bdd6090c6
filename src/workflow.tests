// Runs the server beside a plain model of the rules in NOTES.md. The proofs would allow a server
// that refused fair requests, or gave a decision to the wrong passage, and this wouldn't.
import json
import random
import server/scenarios { Reply, TestClient }
import ./decision { Verdict }
import ./duties { Duties }
import ./school { hire, new_page, passage, School, with_server }

// A description is these two words, and begins with the one that has its number. A word has a
// finding unless the table knows it.
const cells: [Str; 2] = ["⠮", "⠿"]
const letters: [Str; 2] = ["a", "b"]

data ModelFinding { word: Int, ruling: Verdict? = none }
data ModelPassage { description: Int, findings: List<ModelFinding> = [], is_reviewed: Bool = false }

fn ModelPassage.compare(edit self, known: [Bool; 2]) {
  found = [0, 1].filter(word => not known[(@description + word) % 2])
  sent_back = @findings.filter(it => it.ruling == :send_back and not found.has(it.word))
  @findings = found.map(word => @findings.first_where(it => it.word == word)
      else ModelFinding { word })
    + sent_back
}

// A chapter of one page.
data ModelChapter {
  passages: List<ModelPassage> = [],
  revision: Int = 0,
  transcribers: List<Int> = [],
  is_signed_off: Bool = false,
  is_stale: Bool = false,
  is_released: Bool = false,
}

fn ModelChapter.is_cleared(self) -> Bool {
  @is_signed_off
    and not @is_stale
    and @passages.all(
      it => it.is_reviewed and it.findings.all(finding => finding.ruling == :accept)
    )
}

fn ModelChapter.compare(edit self, known: [Bool; 2]) {
  for edit it in @passages { it.compare(known) }
  @revision += 1
  @is_stale = false
}

// These return whether the server has to accept the request.
fn ModelChapter.submit(edit self, person: Int, sent: [Int], known: [Bool; 2]) -> Bool {
  if @passages.map(it => it.description) == sent { return true }
  if @is_released { return false }
  @passages = List.filled_by(sent.size, at => {
    if @passages.get(at) is some(same) and same.description == sent[at] {
      same
    } else {
      ModelPassage { description: sent[at] }
    }
  })

  @compare(known)
  @transcribers.push(person)
  @is_signed_off = false
  true
}

fn ModelChapter.may_be_reviewed(self) -> Bool { not @is_released and not @passages.is_empty() }

fn ModelChapter.may_be_read_by(self, person: Int) -> Bool {
  @may_be_reviewed() and not @transcribers.has(person)
}

fn release(edit chapters: [ModelChapter]) -> Bool {
  if chapters.all(it => it.is_released)
      or not chapters.all(it => it.is_released or it.is_cleared()) {
    return false
  }

  for edit chapter in chapters { chapter.is_released = true }
  true
}

// The weights make it likely that a run gets as far as releasing.
table Action   | weight: Int {
  submit       | 3
  rule         | 24
  review       | 10
  proofread    | 6
  release      | 5
  change_table | 3
  recheck      | 6
}

data Step {
  action: Action,
  person: Int,
  chapter: Int,
  choices: [Int; 2],
  verdict: Verdict,
  is_late: Bool,
}

fn expect_outcome(reply: Reply, is_allowed: Bool) -> Bool {
  expect reply.status() / 100 == if is_allowed { 2 } else { 4 }
  is_allowed
}

fn take_step(
  school: School,
  client: TestClient,
  edit chapters: [ModelChapter],
  edit known: [Bool; 2],
  step: Step,
  count: Int,
) {
  number = step.chapter + 1
  page = "{school.book}/pages/{number}"
  [at, finding] = step.choices
  is_accepted = step.verdict is :accept
  revision = chapters[step.chapter].revision - if step.is_late { 1 } else { 0 }
  decision =
    json.object().put("revision", revision).put("passage", at + 1).put("verdict", step.verdict.name)

  edit chapter = chapters[step.chapter]
  match step.action {
    :submit => {
      sent = step.choices.map(first => {
        passage(
          "{letters[first]} {letters[1 - first]}",
          "{cells[first]} {cells[1 - first]}",
          "diagram",
        )
      })

      _ = expect_outcome(
        client.put(page, new_page(sent)),
        chapter.submit(step.person, step.choices, known),
      )
    }
    :rule => {
      reply = client.post("{page}/rulings", decision.put("finding", finding + 1).finish())
      is_allowed = chapter.may_be_read_by(step.person) and not step.is_late
      if expect_outcome(reply, is_allowed and finding < chapter.passages[at].findings.size) {
        chapter.passages[at].findings[finding].ruling = step.verdict
      }
    }
    :review => {
      reply = client.post("{page}/reviews", decision.finish())
      if expect_outcome(reply, chapter.may_be_reviewed() and not step.is_late) {
        chapter.passages[at].is_reviewed = is_accepted
      }
    }
    :proofread => {
      reply = School { ..school, proofreader: client }.proofread(number, step.verdict.name)
      if expect_outcome(reply, chapter.may_be_read_by(step.person)) {
        chapter.is_signed_off = is_accepted
      }
    }
    :release => _ = expect_outcome(school.release(number), release(edit chapters[..number]))
    :change_table => {
      known = [at == 1, finding == 1]
      var symbols: List<Text> = [symbol("⠁", "{count}")]  // so that every table is a new one
      for word in 0..2 {
        if known[word] { symbols.push(symbol(cells[word], letters[word])) }
      }

      _ = expect_outcome(
        school.coordinator.put("/tables/english", `{"symbols":[` + symbols.join(",") + "]}"),
        true,
      )
      for edit each_chapter in chapters { each_chapter.is_stale = each_chapter.may_be_reviewed() }
    }
    :recheck => {
      _ = expect_outcome(school.coordinator.post("{school.book}/recheck", ""), true)
      for edit each_chapter in chapters {
        if each_chapter.is_stale { each_chapter.compare(known) }
      }
    }
  }
}

fn symbol(braille: Str, print: Str) -> Text {
  json.object().put("braille", braille).put("print", print).finish()
}

fn expect_page(page: Reply, chapter: ModelChapter) {
  expect page.int_at("revision") == chapter.revision
  for at, listed in json.parse(page.body).at("passages").items() {
    expected = chapter.passages[at].findings
    expect page.int_at("passages.{at}.findings.size") == expected.size
    for index, finding in listed.at("findings").items() {
      expect finding.at("text").text().starts_with("Braille word {expected[index].word + 1} ")
      expect finding.at("ruling").at("verdict").opt_text()
        == expected[index].ruling.map(it => Text(it.name))
    }
  }
}

test "the server accepts and refuses just what a plain model does" (seed: u64) with scenarios {
  set_time_limit(120s)
  var rng = random.new(seed)
  actions = Action.all.flat_map(action => List.filled(action.weight, action))
  with_server(() => {
    school = School.open([(1, 1), (2, 2)])
    every_duty = Duties { transcribes: true, proofreads: true, teaches: ["Science"] }
    people = List.filled_by(4, at => hire(school.coordinator, "person{at}", every_duty))

    var chapters = List.filled(2, ModelChapter {}), known = [false, false]
    for count in 0..200 {
      step = Step {
        action: actions[rng.below(actions.size)],
        person: rng.below(people.size),
        chapter: rng.below(2),
        choices: [rng.below(2), rng.below(2)],
        verdict: if rng.below(10) == 0 { :send_back } else { :accept },
        is_late: rng.below(10) == 0,
      }

      take_step(school, people[step.person], edit chapters, edit known, step, count)
      chapter = chapters[step.chapter]
      expect school.chapter(step.chapter + 1).json_at("is_cleared") == "{chapter.is_cleared()}"
      if chapter.revision > 0 { expect_page(school.page(step.chapter + 1), chapter) }
    }
  })
}
