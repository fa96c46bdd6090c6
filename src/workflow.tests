// Runs the server beside a plain model of the rules in NOTES.md. The proofs would allow a server
// that refused fair requests, or gave a decision to the wrong passage, and this wouldn't.
import json
import random
import server/scenarios { Reply, TestClient }
import ./decision { Verdict }
import ./duties { Duties }
import ./school { hire, new_page, page_replacing, passage, School, with_server }

// A passage is these two words, in either order. A word has a finding unless the table knows it.
const cells: [Str; 2] = ["⠮", "⠿"]
const letters: [Str; 2] = ["a", "b"]

data Sent { first_word: Int, is_diagram: Bool }

fn Sent.to_json(self) -> Text {
  (first, second) = (@first_word, 1 - @first_word)
  kind = if @is_diagram { "diagram" } else { "text" }
  passage("{letters[first]} {letters[second]}", "{cells[first]} {cells[second]}", kind)
}

data ModelFinding { word: Int, ruling: Verdict? = none }
data ModelPassage { sent: Sent, findings: List<ModelFinding> = [], is_reviewed: Bool = false }

fn ModelPassage.compare(edit self, known: [Bool; 2]) {
  found = [0, 1].filter(word => not known[(@sent.first_word + word) % 2])
  sent_back = @findings.filter(it => it.ruling == :send_back and not found.has(it.word))
  @findings = found.map(word => @findings.first_where(it => it.word == word)
      else ModelFinding { word })
    + sent_back
}

// A chapter of one page.
data ModelChapter {
  passages: List<ModelPassage> = [],
  revision: Int = 0,
  transcribers: List<Int> = [],
  corrections: List<Text> = [],  // the state of each
  has_lost_diagram: Bool = false,
  waits_for_teacher: Bool = false,
  is_signed_off: Bool = false,
  is_stale: Bool = false,
  is_released: Bool = false,
}

fn ModelChapter.is_cleared(self) -> Bool {
  @is_signed_off
    and not @is_stale
    and not @waits_for_teacher
    and @corrections.all(state => state == "closed")
    and @passages.all(it => it.is_reviewed or not it.sent.is_diagram)
    and @passages.all(it => it.findings.all(finding => finding.ruling == :accept))
}

fn ModelChapter.compare(edit self, known: [Bool; 2]) {
  for edit it in @passages { it.compare(known) }
  @revision += 1
  @is_stale = false
}

// These return whether the server has to accept the request.
fn ModelChapter.submit(
  edit self,
  person: Int,
  sent: [Sent],
  replaces: Int?,
  known: [Bool; 2],
) -> Bool {
  if @revision > 0 and @passages.map(it => it.sent) == sent { return true }
  if @is_released or (replaces is some(named) and named != @revision) { return false }
  if sent.count(it => it.is_diagram) < @passages.count(it => it.sent.is_diagram) {
    (@has_lost_diagram, @waits_for_teacher) = (true, true)
  }

  @passages = List.filled_by(sent.size, at => {
    if @passages.get(at) is some(same) and same.sent == sent[at] {
      same
    } else {
      ModelPassage { sent: sent[at] }
    }
  })

  @compare(known)
  @transcribers.push(person)
  @is_signed_off = false
  for edit state in @corrections { state = "to_check" }
  true
}

fn ModelChapter.may_be_reviewed(self) -> Bool { not @is_released and @revision > 0 }

fn ModelChapter.may_be_read_by(self, person: Int) -> Bool {
  @may_be_reviewed() and not @transcribers.has(person)
}

fn release(edit chapters: [ModelChapter]) -> Bool {
  if chapters.all(it => it.is_released)
      or not chapters.all(it => it.is_released or it.is_cleared()) {
    return false
  }

  for edit chapter in chapters { chapter.is_released = true }
  true
}

// The weights make it likely that a run gets as far as releasing.
table Action     | weight: Int {
  submit         | 4
  rule           | 24
  review         | 10
  review_removal | 5
  proofread      | 6
  mark           | 2
  check_mark     | 12
  release        | 5
  change_table   | 3
  recheck        | 6
}

data Step {
  action: Action,
  person: Int,
  chapter: Int,
  choices: [Int; 2],
  sent: List<Sent>,
  names_revision: Bool,
  verdict: Verdict,
  is_late: Bool,
}

fn expect_outcome(reply: Reply, is_allowed: Bool) -> Bool {
  expect reply.status() / 100 == if is_allowed { 2 } else { 4 }
  is_allowed
}

fn take_step(
  school: School,
  client: TestClient,
  edit chapters: [ModelChapter],
  edit known: [Bool; 2],
  step: Step,
  count: Int,
) {
  number = step.chapter + 1
  page = "{school.book}/pages/{number}"
  [at, finding] = step.choices
  is_accepted = step.verdict is :accept
  revision = chapters[step.chapter].revision - if step.is_late { 1 } else { 0 }
  decision = json.object().put("revision", revision).put("verdict", step.verdict.name)

  edit chapter = chapters[step.chapter]
  match step.action {
    :submit => {
      passages = step.sent.map(it => it.to_json())
      replaces: Int? = if step.names_revision { revision } else { none }
      body = replaces.map(named => page_replacing(named, passages)) else new_page(passages)
      _ = expect_outcome(
        client.put(page, body),
        chapter.submit(step.person, step.sent, replaces, known),
      )
    }
    :rule => {
      ruling = decision.put("passage", at + 1).put("finding", finding + 1)
      is_allowed = chapter.may_be_read_by(step.person)
        and not step.is_late
        and chapter.passages.get(at) is some(named)
        and finding < named.findings.size
      if expect_outcome(client.post("{page}/rulings", ruling.finish()), is_allowed) {
        chapter.passages[at].findings[finding].ruling = step.verdict
      }
    }
    :review => {
      reply = client.post("{page}/reviews", decision.put("passage", at + 1).finish())
      is_diagram = chapter.passages.get(at)?.sent.is_diagram == true
      if expect_outcome(reply, chapter.may_be_reviewed() and not step.is_late and is_diagram) {
        chapter.passages[at].is_reviewed = is_accepted
      }
    }
    :review_removal => {
      reply = client.post("{page}/reviews", decision.finish())
      is_allowed = chapter.may_be_reviewed() and not step.is_late and chapter.has_lost_diagram
      if expect_outcome(reply, is_allowed) { chapter.waits_for_teacher = not is_accepted }
    }
    :proofread => {
      reply = School { ..school, proofreader: client }.proofread(number, step.verdict.name)
      if expect_outcome(reply, chapter.may_be_read_by(step.person)) {
        chapter.is_signed_off = is_accepted
      }
    }
    :mark => {
      // Under the page's rule, each passage has one line.
      offset = at + finding
      named = school.chapter(number).int_at("revision") - if step.is_late { 1 } else { 0 }
      reply = School { ..school, proofreader: client }.mark(
        sheet: 1,
        line: offset + 1,
        revision: named,
        chapter: number,
      )
      is_allowed =
        chapter.may_be_read_by(step.person) and not step.is_late and offset <= chapter.passages.size
      if expect_outcome(reply, is_allowed) { chapter.corrections.push("open") }
    }
    :check_mark => {
      index = count % max(chapter.corrections.size, 2)
      reply = client.post("{page}/checks", decision.put("correction", index + 1).finish())
      is_allowed = chapter.may_be_read_by(step.person)
        and not step.is_late
        and index < chapter.corrections.size
      if expect_outcome(reply, is_allowed) {
        chapter.corrections[index] = if is_accepted { "closed" } else { "open" }
      }
    }
    :release => _ = expect_outcome(school.release(number), release(edit chapters[..number]))
    :change_table => {
      known = [at == 1, finding == 1]
      var symbols: List<Text> = [symbol("⠁", "{count}")]  // so that every table is a new one
      for word in 0..2 {
        if known[word] { symbols.push(symbol(cells[word], letters[word])) }
      }

      _ = expect_outcome(
        school.coordinator.put("/tables/english", `{"symbols":[` + symbols.join(",") + "]}"),
        true,
      )
      for edit each_chapter in chapters {
        each_chapter.is_stale =
          not each_chapter.is_released and not each_chapter.passages.is_empty()
      }
    }
    :recheck => {
      _ = expect_outcome(school.coordinator.post("{school.book}/recheck", ""), true)
      for edit each_chapter in chapters {
        if each_chapter.is_stale { each_chapter.compare(known) }
      }
    }
  }
}

fn symbol(braille: Str, print: Str) -> Text {
  json.object().put("braille", braille).put("print", print).finish()
}

fn expect_page(school: School, number: Int, chapter: ModelChapter) {
  report = school.teacher.get("{school.book}/pages/{number}/report").body
  stale_line = "A symbol table has changed, so this page needs a recheck."
  expect report.lines().find(stale_line) == if chapter.is_stale { 1 } else { none }

  page = school.page(number)
  expect page.int_at("revision") == chapter.revision
  expect page.json_at("diagram_removed") == "{chapter.has_lost_diagram}"
  expect json.parse(page.body).at("corrections").items().map(it => it.at("state").text())
    == chapter.corrections
  for at, listed in json.parse(page.body).at("passages").items() {
    expected = chapter.passages[at].findings
    expect page.int_at("passages.{at}.findings.size") == expected.size
    for index, finding in listed.at("findings").items() {
      expect finding.at("text").text().starts_with("Braille word {expected[index].word + 1} ")
      expect finding.at("ruling").at("verdict").opt_text()
        == expected[index].ruling.map(it => Text(it.name))
    }
  }
}

test "the server accepts and refuses just what a plain model does" (seed: u64) with scenarios {
  set_time_limit(120s)
  var rng = random.new(seed)
  actions = Action.all.flat_map(action => List.filled(action.weight, action))
  with_server(() => {
    school = School.open([(1, 1), (2, 2)])
    every_duty = Duties { transcribes: true, proofreads: true, teaches: ["Science"] }
    people = List.filled_by(4, at => hire(school.coordinator, "person{at}", every_duty))

    var chapters = List.filled(2, ModelChapter {}), known = [false, false]
    for count in 0..250 {
      step = Step {
        action: actions[rng.below(actions.size)],
        person: rng.below(people.size),
        chapter: rng.below(2),
        choices: [rng.below(2), rng.below(2)],
        sent: List.filled_by([0, 1, 2, 2, 2][rng.below(5)], _ => {
          Sent { first_word: rng.below(2), is_diagram: rng.below(3) > 0 }
        }),
        names_revision: rng.below(2) == 0,
        verdict: if rng.below(10) == 0 { :send_back } else { :accept },
        is_late: rng.below(10) == 0,
      }

      take_step(school, people[step.person], edit chapters, edit known, step, count)
      chapter = chapters[step.chapter]
      expect school.chapter(step.chapter + 1).json_at("is_cleared") == "{chapter.is_cleared()}"
      if chapter.revision > 0 { expect_page(school, step.chapter + 1, chapter) }
    }
  })
}
