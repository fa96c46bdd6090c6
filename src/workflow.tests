// Runs the server beside a plain model of the rules in NOTES.md. The proofs would allow a server
// that refused fair requests, or gave a decision to the wrong passage, and this wouldn't.
import json
import random
import server/scenarios { Reply, TestClient }
import ./decision { Verdict }
import ./duties { Duties }
import ./school { hire, new_page, page_replacing, passage, School, with_server }

// A passage is these two words, in either order. A word has a finding unless the table knows it.
const cells: [Str; 2] = ["⠮", "⠿"]
const letters: [Str; 2] = ["a", "b"]

data Sent { first_word: Int, is_diagram: Bool }

fn Sent.to_json(self) -> Text {
  (first, second) = (@first_word, 1 - @first_word)
  kind = if @is_diagram { "diagram" } else { "text" }
  passage("{letters[first]} {letters[second]}", "{cells[first]} {cells[second]}", kind)
}

data ModelFinding { word: Int, ruling: Verdict? = none }
data ModelPassage { sent: Sent, findings: List<ModelFinding> = [], is_reviewed: Bool = false }

fn ModelPassage.compare(edit self, known: [Bool; 2]) {
  found = [0, 1].filter(word => not known[(@sent.first_word + word) % 2])
  sent_back = @findings.filter(it => it.ruling == :send_back and not found.has(it.word))
  @findings = found.map(word => @findings.first_where(it => it.word == word)
      else ModelFinding { word })
    + sent_back
}

data ModelCorrection { state: Text = "open", checked_by: Int? = none }

data ModelPage {
  chapter: Int,
  passages: List<ModelPassage> = [],
  revision: Int = 0,
  transcribers: List<Int> = [],
  corrections: List<ModelCorrection> = [],
  has_lost_diagram: Bool = false,
  waits_for_teacher: Bool = false,
  is_stale: Bool = false,
}

fn ModelPage.is_settled(self) -> Bool {
  not @is_stale
    and not @waits_for_teacher
    and @corrections.all(it => it.state == "closed")
    and @passages.all(it => it.is_reviewed or not it.sent.is_diagram)
    and @passages.all(it => it.findings.all(finding => finding.ruling == :accept))
}

fn ModelPage.compare(edit self, known: [Bool; 2]) {
  for edit it in @passages { it.compare(known) }
  @revision += 1
  @is_stale = false
}

fn ModelPage.send_backs_of(self, sent: Sent) -> List<ModelFinding> {
  var sent_back = List<ModelFinding>()
  for finding in @passages.filter(it => it.sent == sent).flat_map(it => it.findings) {
    if finding.ruling == :send_back { sent_back.push_unique(finding) }
  }

  sent_back
}

data ModelChapter {
  transcribers: List<Int> = [],
  is_signed_off: Bool = false,
  is_released: Bool = false,
}

// These return whether the server has to accept the request.
fn ModelPage.submit(
  edit self,
  edit chapter: ModelChapter,
  person: Int,
  sent: [Sent],
  replaces: Int?,
  known: [Bool; 2],
) -> Bool {
  if @revision > 0 and @passages.map(it => it.sent) == sent { return true }
  if chapter.is_released or (replaces is some(named) and named != @revision) { return false }
  is_relabelled = [0, 1].any(first_word => {
    (diagram, text) =
      (Sent { first_word, is_diagram: true }, Sent { first_word, is_diagram: false })
    sent.count(it => it == diagram) < @passages.count(it => it.sent == diagram)
      and sent.count(it => it == text) > @passages.count(it => it.sent == text)
  })

  if is_relabelled or sent.count(it => it.is_diagram) < @passages.count(it => it.sent.is_diagram) {
    @has_lost_diagram = true
  }

  @waits_for_teacher = @has_lost_diagram
  @passages = List.filled_by(sent.size, at => {
    if @passages.get(at) is some(same) and same.sent == sent[at] {
      same
    } else {
      ModelPassage { sent: sent[at], findings: @send_backs_of(sent[at]) }
    }
  })

  @compare(known)
  @transcribers.push(person)
  chapter.transcribers.push(person)
  chapter.is_signed_off = false
  for edit correction in @corrections { correction.state = "to_check" }
  true
}

// Its middle page moves between its two chapters.
data ModelBook { pages: List<ModelPage>, chapters: List<ModelChapter> }

fn ModelBook.move_start(edit self, second_begins: Int) -> Bool {
  if @chapters[0].is_released or second_begins is not 2..=3 { return false }
  to = if second_begins == 2 { 1 } else { 0 }
  if @pages[1].chapter == to { return true }

  @pages[1].chapter = to
  for at in [1, 2 * to] {
    others = if at == 1 { copy @chapters[to].transcribers } else { copy @pages[1].transcribers }
    for edit it in @pages[at].corrections {
      if it.state == "closed" and others.any(person => it.checked_by == person) {
        it.state = "to_check"
      }
    }
  }

  @chapters[to].transcribers += @pages[1].transcribers
  for edit chapter in @chapters { chapter.is_signed_off = false }
  true
}

fn ModelBook.release(edit self, count: Int) -> Bool {
  due = [0, 1].filter(at => at < count and not @chapters[at].is_released)
  if due.is_empty() or not due.all(at => @is_cleared(at)) { return false }
  for at in due { @chapters[at].is_released = true }
  true
}

fn ModelBook.is_cleared(self, at: Int) -> Bool {
  @chapters[at].is_signed_off and @pages.all(page => page.chapter != at or page.is_settled())
}

// The weights make it likely that a run gets as far as releasing.
table Action     | weight: Int {
  submit         | 4
  rule           | 24
  review         | 10
  review_removal | 5
  proofread      | 6
  mark           | 2
  check_mark     | 12
  release        | 5
  move_start     | 4
  change_table   | 3
  recheck        | 6
}

data Step {
  action: Action,
  person: Int,
  page: Int,
  choices: [Int; 2],
  sent: List<Sent>,
  names_revision: Bool,
  verdict: Verdict,
  is_late: Bool,
}

fn expect_outcome(reply: Reply, is_allowed: Bool) -> Bool {
  expect reply.status() / 100 == if is_allowed { 2 } else { 4 }
  is_allowed
}

fn take_step(
  school: School,
  client: TestClient,
  edit book: ModelBook,
  edit known: [Bool; 2],
  step: Step,
  count: Int,
) {
  number = book.pages[step.page].chapter + 1
  path = "{school.book}/pages/{step.page + 1}"
  [at, finding] = step.choices
  is_accepted = step.verdict is :accept
  revision = book.pages[step.page].revision - if step.is_late { 1 } else { 0 }
  decision = json.object().put("revision", revision).put("verdict", step.verdict.name)

  has_proof = book.pages.all(it => it.chapter != number - 1 or it.revision > 0)
  edit page = book.pages[step.page]
  edit chapter = book.chapters[number - 1]
  may_review = not chapter.is_released and page.revision > 0
  may_read = may_review and not chapter.transcribers.has(step.person)
  match step.action {
    :submit => {
      passages = step.sent.map(it => it.to_json())
      replaces: Int? = if step.names_revision { revision } else { none }
      body = replaces.map(named => page_replacing(named, passages)) else new_page(passages)
      _ = expect_outcome(
        client.put(path, body),
        page.submit(edit chapter, step.person, step.sent, replaces, known),
      )
    }
    :rule => {
      ruling = decision.put("passage", at + 1).put("finding", finding + 1)
      is_allowed = may_read
        and not step.is_late
        and page.passages.get(at) is some(named)
        and finding < named.findings.size
      if expect_outcome(client.post("{path}/rulings", ruling.finish()), is_allowed) {
        page.passages[at].findings[finding].ruling = step.verdict
      }
    }
    :review => {
      reply = client.post("{path}/reviews", decision.put("passage", at + 1).finish())
      is_diagram = page.passages.get(at)?.sent.is_diagram == true
      if expect_outcome(reply, may_review and not step.is_late and is_diagram) {
        page.passages[at].is_reviewed = is_accepted
      }
    }
    :review_removal => {
      reply = client.post("{path}/reviews", decision.finish())
      is_allowed = may_review and not step.is_late and page.has_lost_diagram
      if expect_outcome(reply, is_allowed) { page.waits_for_teacher = not is_accepted }
    }
    :proofread => {
      reply = School { ..school, proofreader: client }.proofread(number, step.verdict.name)
      if expect_outcome(reply, may_read and has_proof) { chapter.is_signed_off = is_accepted }
    }
    :mark => {
      // Under each page's rule, each passage has one line.
      page_of_line = [0, 1, 2]
        .filter(index => book.pages[index].chapter == number - 1)
        .flat_map(index => List.filled(1 + book.pages[index].passages.size, index))
      offset = count % (page_of_line.size + 1)
      named = school.chapter(number).int_at("revision") - if step.is_late { 1 } else { 0 }
      reply = School { ..school, proofreader: client }.mark(
        sheet: 1,
        line: offset + 1,
        revision: named,
        chapter: number,
      )
      is_allowed = may_read and has_proof and not step.is_late and offset < page_of_line.size
      if expect_outcome(reply, is_allowed) {
        book.pages[page_of_line[offset]].corrections.push(ModelCorrection {})
      }
    }
    :check_mark => {
      index = count % max(page.corrections.size, 2)
      reply = client.post("{path}/checks", decision.put("correction", index + 1).finish())
      is_allowed = may_read and not step.is_late and index < page.corrections.size
      if expect_outcome(reply, is_allowed) {
        page.corrections[index] = ModelCorrection {
          state: if is_accepted { "closed" } else { "open" },
          checked_by: step.person,
        }
      }
    }
    :release => _ = expect_outcome(school.release(number), book.release(number))
    :move_start => {
      first = 2 * at + finding + 1
      _ = expect_outcome(school.move_start(2, first), book.move_start(first))
    }
    :change_table => {
      known = [at == 1, finding == 1]
      var symbols: List<Text> = [symbol("⠁", "{count}")]  // so that every table is a new one
      for word in 0..2 {
        if known[word] { symbols.push(symbol(cells[word], letters[word])) }
      }

      _ = expect_outcome(
        school.coordinator.put("/tables/english", `{"symbols":[` + symbols.join(",") + "]}"),
        true,
      )
      for edit each_page in book.pages {
        each_page.is_stale =
          not book.chapters[each_page.chapter].is_released and not each_page.passages.is_empty()
      }
    }
    :recheck => {
      _ = expect_outcome(school.recheck(), true)
      for edit each_page in book.pages {
        if each_page.is_stale { each_page.compare(known) }
      }
    }
  }
}

fn symbol(braille: Str, print: Str) -> Text {
  json.object().put("braille", braille).put("print", print).finish()
}

fn expect_page(school: School, number: Int, model: ModelPage) {
  report = school.fetch("/pages/{number}/report").body
  stale_line = "A symbol table has changed, so this page needs a recheck."
  expect report.lines().find(stale_line) == if model.is_stale { 1 } else { none }

  page = school.page(number)
  expect page.int_at("revision") == model.revision
  expect page.json_at("diagram_removed") == "{model.has_lost_diagram}"
  expect json.parse(page.body).at("corrections").items().map(it => it.at("state").text())
    == model.corrections.map(it => it.state)
  for at, listed in json.parse(page.body).at("passages").items() {
    expected = model.passages[at].findings
    expect page.int_at("passages.{at}.findings.size") == expected.size
    for index, finding in listed.at("findings").items() {
      expect finding.at("text").text().starts_with("Braille word {expected[index].word + 1} ")
      expect finding.at("ruling").at("verdict").opt_text()
        == expected[index].ruling.map(it => Text(it.name))
    }
  }
}

test "the server accepts and refuses just what a plain model does" (seed: u64) with scenarios {
  set_time_limit(120s)
  var rng = random.new(seed)
  actions = Action.all.flat_map(action => List.filled(action.weight, action))
  with_server(() => {
    school = School.open([(1, 1), (2, 3)])
    every_duty = Duties { transcribes: true, proofreads: true, teaches: ["Science"] }
    people = List.filled_by(5, at => hire(school.coordinator, "person{at}", every_duty))

    pages = [0, 1, 1].map(chapter => ModelPage { chapter })
    var book = ModelBook { pages, chapters: List.filled(2, ModelChapter {}) }
    var known = [false, false]
    for count in 0..375 {
      step = Step {
        action: actions[rng.below(actions.size)],
        person: rng.below(people.size),
        page: rng.below(3),
        choices: [rng.below(2), rng.below(2)],
        sent: List.filled_by([0, 1, 2, 2, 2][rng.below(5)], _ => {
          Sent { first_word: rng.below(2), is_diagram: rng.below(3) > 0 }
        }),
        names_revision: rng.below(2) == 0,
        verdict: if rng.below(10) == 0 { :send_back } else { :accept },
        is_late: rng.below(10) == 0,
      }

      take_step(school, people[step.person], edit book, edit known, step, count)
      for at, page in book.pages {
        if at != step.page and step.action is not :move_start { continue }
        chapter = school.chapter(page.chapter + 1)
        expect chapter.json_at("is_cleared") == "{book.is_cleared(page.chapter)}"
        if page.revision > 0 { expect_page(school, at + 1, page) }
      }
    }
  })
}
