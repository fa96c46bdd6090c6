// These tests break each rule in `State.rules` on purpose. The routes never do, so nothing else
// would notice if a rule were weakened or removed.
import ./book { Heading }
import ./correction { Correction, Mark }
import ./decision { Decision, Verdict }
import ./layout { Format }
import ./moving
import ./page_map { Line }
import ./samples { brailled, english_table, page_of, symbols_in }
import ./volumes { extents_of }

// Returns the name of the rule that stops `user_id` from making this edit, if any does.
fn broken_rule(before: State, user_id: Str, make_edit: fn(edit State) fails error.Error) -> Text? {
  var after = copy before, tx = saved_state.fake_tx(user_id, Moment.epoch())
  make_edit(edit after)
  saved_state.run_rules(before, after, edit tx)
  tx.broken_rule.map(rule => "{rule.text()}")
}

test "nobody but a coordinator gives out duties" {
  expect broken_rule(State {}, "tara", state => state.duties.put("tara", Duties {
    proofreads: true,
  })) == "only a coordinator gives out duties"
}

test "a symbol table can't change unnoticed" {
  var before = State {}
  before.tables.put("english", SymbolTable { version: 1, symbols: symbols_in(english_table) })
  expect broken_rule(before, "meera", state => state.tables.put("english", SymbolTable {
    version: 1,
    symbols: [],
  })) == "a changed symbol table has a new version"
}

fn accepted_by(id: Str) -> Decision {
  Decision { verdict: :accept, note: "", by: id, at: Moment.epoch() }
}

fn planned_book(format: Format = Format {}) -> Book {
  heading = Heading { title: "Animals", pages: PageRange { first: 1, last: 1 } }
  Book("Our World", "Science", "english", format, [heading])
}

fn State.edit_book(edit self, make_edit: fn(edit Book) fails error.Error) {
  _ = @books.update("book", make_edit)
}

fn State.edit_page(edit self, make_edit: fn(edit Page) fails error.Error) {
  _ = @pages.update(("book", 1), make_edit)
}

// Tara has transcribed the book's one page, which has a diagram with a finding. Pranav has signed
// the chapter off, and Sunita teaches the subject.
fn signed_off() -> State {
  var state = State {}
  state.duties.put("tara", Duties { transcribes: true, proofreads: true })
  state.duties.put("pranav", Duties { transcribes: true, proofreads: true })
  state.duties.put("sunita", Duties { teaches: ["Science"] })
  state.tables.put("english", SymbolTable { version: 1, symbols: [] })
  state.books.put("book", planned_book())

  diagram = Transcript { kind: :diagram, print: "the", braille: brailled("⠮"), table: "english" }
  state.pages.put(("book", 1), Page {}.compared([diagram], state.open_tables([diagram])))
  state.edit_book(it => it.record_edit(1, "tara"))
  state.edit_book(it => it.record_proofreading(0, 1, accepted_by("pranav")))
  state
}

// That page, once its diagram has been taken out.
fn blanked(revision: Int) -> Page { Page { revision, diagram_removed: true } }

test "a released page or volume can't change" {
  var before = signed_off()
  before.edit_book(it => it.release(1, extents_of([2])))
  rule = "released work never changes"
  expect broken_rule(before, "tara", state => state.pages.put(("book", 1), page_of("⠁"))) == rule
  expect broken_rule(before, "meera", state => state.books.put("book", signed_off().book("book")))
    == rule
}

test "a sign-off alone doesn't release a chapter" {
  expect broken_rule(
    signed_off(),
    "meera",
    state => state.edit_book(it => it.release(1, extents_of([2]))),
  ) == "only a cleared chapter is released"
}

test "a page can't be edited under a sign-off, or in someone else's name" {
  rule = "an edit names its transcriber, and undoes the sign-off"
  expect broken_rule(signed_off(), "tara", state => state.pages.put(("book", 1), page_of("⠁")))
    == rule
  expect rule == broken_rule(signed_off(), "pranav", state => {
    state.pages.put(("book", 1), page_of("⠁"))
    state.edit_book(it => it.record_edit(1, "tara"))
  })
}

test "a new page is an edit, even if it's blank" {
  var before = State {}
  before.duties.put("tara", Duties { transcribes: true, teaches: ["Science"] })
  before.books.put("book", planned_book())
  page = Page { revision: 1, transcribers: ["tara"] }
  expect broken_rule(before, "tara", state => state.pages.put(("book", 1), page))
    == "an edit names its transcriber, and undoes the sign-off"

  expect "an edit leaves no acceptance of a removal" == broken_rule(before, "tara", state => {
    state.pages.put(("book", 1), Page { ..page, removal_review: accepted_by("tara") })
    state.edit_book(it => it.record_edit(1, "tara"))
  })
}

test "a chapter's transcribers can't be wiped" {
  expect broken_rule(signed_off(), "meera", state => state.books.put("book", planned_book()))
    == "a chapter never forgets a transcriber"
}

fn two_chapters(second_begins: Int) -> Book {
  contents = [(1, second_begins - 1), (second_begins, 3)].map(((first, last)) => {
    Heading { title: "Animals", pages: PageRange { first, last } }
  })

  Book("Our World", "Science", "english", Format {}, contents)
}

// Tara and Asha have transcribed the second chapter, whose first page is 2.
fn before_a_move(page: Page) -> State {
  var state = State {}
  state.books.put("book", two_chapters(second_begins: 2))
  state.pages.put(("book", 2), page)
  for id in ["tara", "asha"] { state.edit_book(it => it.record_edit(2, id)) }
  state
}

test "a page can't change chapter without its transcribers, who are everyone for an older build's" {
  is_older = each(false, true)
  expected: List<Text> = if is_older { ["tara", "asha"] } else { ["asha"] }
  before = before_a_move(Page { transcribers: if is_older { none } else { expected } })
  expect "a chapter never forgets a transcriber" == broken_rule(before, "meera", state => {
    state.edit_book(it => it.move_start(1, 3, expected[1..]))
  })

  expect broken_rule(before, "meera", state => {
    expect moving.move_start(edit state, "book", 1, 3).chapters[0].transcribers == expected
  }) is none
}

test "a sign-off can't be kept for other pages than were read" {
  var before = State {}
  before.books.put("book", two_chapters(second_begins: 2))
  before.edit_book(it => it.record_proofreading(0, 0, accepted_by("pranav")))
  expect "a touch proofreader signs for themselves" == broken_rule(before, "meera", state => {
    state.books.put("book", two_chapters(second_begins: 3))
    state.edit_book(it => it.record_proofreading(0, 0, accepted_by("pranav")))
  })
}

test "a page's list of transcribers can't leave anyone out" {
  rule = "a page lists everyone who has changed it"
  var listed = signed_off()
  listed.edit_page(it => it.transcribers = ["tara"])
  lists: List<List<Text>?> = [none, ["tara"], ["pranav"], ["tara", "pranav"]]
  for transcribers in lists {
    broken = broken_rule(listed, "pranav", state => {
      state.pages.put(("book", 1), Page { ..blanked(revision: 2), transcribers })
      state.edit_book(it => it.record_edit(1, "pranav"))
    })

    if transcribers?.size == 2 { expect broken is none } else { expect broken == rule }
  }

  // Nobody knows who else changed a page that has no list.
  expect rule == broken_rule(signed_off(), "pranav", state => {
    state.edit_page(it => it.transcribers = ["pranav"])
  })
}

test "each decision comes from someone who has that duty, in their own name" {
  (user, signer) = (each("pranav", "sunita"), each("pranav", "sunita"))
  decision = Decision { ..accepted_by(signer), note: "Read again." }
  proofread = broken_rule(
    signed_off(),
    user,
    state => state.edit_book(it => it.record_proofreading(0, 1, decision)),
  )
  ruled =
    broken_rule(signed_off(), user, state => state.edit_page(it => it.rule(1, 0, 0, decision)))
  reviewed =
    broken_rule(signed_off(), user, state => state.edit_page(it => it.review(1, 0, decision)))
  expect (proofread is none) == (user == "pranav" and signer == user)
  expect (ruled is none) == (user == "pranav" and signer == user)
  expect (reviewed is none) == (user == "sunita" and signer == user)
}

test "a released volume can't be given another format" {
  var before = signed_off()
  before.edit_page(it => it.rule(1, 0, 0, accepted_by("pranav")))
  before.edit_page(it => it.review(1, 0, accepted_by("sunita")))
  before.edit_book(it => it.release(1, extents_of([2])))

  var narrower = planned_book(Format { cells_per_line: 20 })
  narrower.record_edit(1, "tara")
  narrower.record_proofreading(0, 1, accepted_by("pranav"))
  narrower.release(1, extents_of([2]))
  expect broken_rule(before, "meera", state => state.books.put("book", narrower))
    == "released work never changes"
}

test "only a transcriber edits a page" {
  user = each("tara", "sunita")
  broken = broken_rule(signed_off(), user, state => {
    state.pages.put(("book", 1), blanked(revision: 2))
    state.edit_book(it => it.record_edit(1, user))
  })

  if user == "tara" {
    expect broken is none
  } else {
    expect broken == "an edit names its transcriber, and undoes the sign-off"
  }
}

test "a braille reader can't rule on a chapter that they transcribed" {
  expect broken_rule(
    signed_off(),
    "tara",
    state => state.edit_page(it => it.rule(1, 0, 0, accepted_by("tara"))),
  ) == "nobody rules on a chapter that they transcribed"
}

test "a decision can't be moved to another finding, or to other text" {
  (decided, moved_to) = each(("ruling", "finding"), ("ruling", "text"), ("review", "text"))
  var before = signed_off()
  before.edit_page(it => if decided == "ruling" {
    it.rule(1, 0, 0, accepted_by("pranav"))
  } else {
    it.review(1, 0, accepted_by("sunita"))
  })

  broken = broken_rule(before, "tara", state => {
    state.edit_book(it => it.record_edit(1, "tara"))
    state.edit_page(it => {
      it.revision += 1
      edit passage = it.passages[0]
      if moved_to == "text" {
        passage.transcript.print = "and"
      } else {
        passage.findings[0].mismatch.word = 1
      }
    })
  })

  expect broken == "rulings come from braille readers, and reviews from the subject's teachers"
}

fn State.add_heading(edit self) {
  @edit_book(it => it.record_edit(1, "tara"))
  @edit_page(it => {
    it.revision += 1
    it.passages = page_of("⠁").passages + it.passages
  })
}

test "a send-back can follow its passage to a new place, but no other decision can" {
  (is_ruling, verdict) = (each(false, true), each(Verdict.all))
  decision = Decision { ..accepted_by("pranav"), verdict }
  var before = signed_off()
  before.edit_page(it => if is_ruling {
    it.rule(1, 0, 0, decision)
  } else {
    it.review(1, 0, decision)
  })

  broken = broken_rule(before, "tara", state => state.add_heading())
  if is_ruling and verdict is :send_back {
    expect broken is none
  } else {
    expect broken == "rulings come from braille readers, and reviews from the subject's teachers"
  }
}

test "a finding that was sent back can't be dropped, or lose its ruling" {
  (is_dropped, place) = (each(false, true), each(0, 1))
  var before = signed_off()
  before.edit_page(it => it.rule(1, 0, 0, Decision {
    ..accepted_by("pranav"),
    verdict: :send_back,
  }))

  broken = broken_rule(before, if place == 0 { "meera" } else { "tara" }, state => {
    if place == 1 { state.add_heading() }
    state.edit_page(it => {
      it.revision += 1
      edit findings = it.passages[place].findings
      if is_dropped { findings.clear() } else { findings[0].ruling = none }
    })
  })

  expect broken == "a finding that was sent back stays until it's accepted or corrected"
}

test "a diagram can't be removed unnoticed, or under an earlier acceptance" {
  page = each(
    Page { revision: 2 },
    Page { ..blanked(revision: 2), removal_review: accepted_by("sunita") },
  )
  var before = signed_off()
  before.edit_page(
    it => (it.diagram_removed, it.removal_review) = (page.diagram_removed, page.removal_review)
  )
  expect "a page that loses a diagram waits for a teacher" == broken_rule(before, "tara", state => {
    state.pages.put(("book", 1), page)
    state.edit_book(it => it.record_edit(1, "tara"))
  })
}

test "a description can't be relabelled unnoticed, behind a new diagram" {
  broken = broken_rule(signed_off(), "tara", state => {
    state.add_heading()
    state.edit_page(it => {
      it.passages[0].transcript.kind = :diagram
      it.passages[1].transcript.kind = :text
    })
  })

  expect broken == "a page that loses a diagram waits for a teacher"
}

test "only a teacher of the subject ends the wait for a removal, in their own name" {
  (user, signer) = (each("pranav", "sunita"), each("pranav", "sunita"))
  var before = signed_off()
  before.pages.put(("book", 1), blanked(revision: 2))
  expect broken_rule(before, user, state => state.edit_page(it => it.diagram_removed = false))
    == "a page that loses a diagram waits for a teacher"

  reviewed = broken_rule(
    before,
    user,
    state => state.edit_page(it => it.removal_review = accepted_by(signer)),
  )
  expect (reviewed is none) == (user == "sunita" and signer == user)
}

test "a removal can't stay accepted through an edit of its page" {
  var before = signed_off()
  before.pages.put(("book", 1), Page {
    ..blanked(revision: 2),
    removal_review: accepted_by("sunita"),
  })

  expect broken_rule(before, "tara", state => state.add_heading())
    == "an edit leaves no acceptance of a removal"
}

test "without another removal, only an edit drops a decision about one, and only an acceptance" {
  (verdict, is_edited) = (each(Verdict.all), each(false, true))
  removal_review = Decision { ..accepted_by("sunita"), verdict }
  var before = signed_off()
  before.pages.put(("book", 1), Page { ..blanked(revision: 2), removal_review })
  broken = broken_rule(before, "tara", state => {
    if is_edited { state.add_heading() }
    state.edit_page(it => it.removal_review = none)
  })

  if is_edited and verdict is :accept {
    expect broken is none
  } else {
    expect broken == "a page that loses a diagram waits for a teacher"
  }
}

test "a word that's wider than a line can't be saved, unless the page already had just that text" {
  (size, is_stored) = (each(40, 41), each(false, true))
  page = page_of("⠁".repeat(size))
  var before = signed_off()
  before.pages.put(("book", 1), if is_stored { page } else { page_of("⠃") })
  broken = broken_rule(before, "tara", state => {
    state.pages.put(("book", 1), Page { ..page, revision: 2 })
    state.edit_book(it => it.record_edit(1, "tara"))
  })

  if size == 40 or is_stored {
    expect broken is none
  } else {
    expect broken == "an edit leaves no word that's wider than a line"
  }
}

test "text or findings can't change under the revision that someone is reading" {
  rule = "what has changed has a new revision"
  expect rule == broken_rule(signed_off(), "meera", state => {
    state.edit_page(it => it.passages[0].findings[0].mismatch.word = 1)
  })

  expect rule == broken_rule(signed_off(), "tara", state => {
    state.pages.put(("book", 1), blanked(revision: 1))
    state.edit_book(it => it.record_edit(1, "tara"))
  })

  // The page has a new revision here, and its chapter doesn't.
  var unsigned = signed_off()
  unsigned.edit_book(it => it.record_edit(1, "tara"))
  expect rule
    == broken_rule(unsigned, "tara", state => state.pages.put(("book", 1), blanked(revision: 2)))
}

fn marked_by(id: Str) -> Correction {
  line = Line { cells: brailled("⠮").lines[0], passage: 0, word: 0 }
  Correction { mark: Mark { offset: 1, line, note: "Indent this", by: id } }
}

fn with_correction(correction: Correction) -> State {
  var state = signed_off()
  state.edit_page(it => it.corrections.push(correction))
  state
}

test "a correction can't be removed, renumbered, reworded or moved" {
  harm = each("removed", "renumbered", "reworded", "moved")
  broken = broken_rule(with_correction(marked_by("asha")), "pranav", state => {
    state.edit_page(it => match harm {
      "removed" => it.corrections.clear()
      "renumbered" => it.corrections.insert(0, marked_by("pranav"))
      "reworded" => it.corrections[0].mark.note = "Leave this"
      else => it.corrections[0].mark.offset = 0
    })
  })

  expect broken == "a correction is never lost, and what was marked never changes"
}

test "a correction can't stay closed, or open, through an edit of its page" {
  (correction, is_left) = (marked_by("pranav"), each(false, true))
  before = with_correction(each(correction, correction.checked(accepted_by("pranav"))))
  broken = broken_rule(before, "tara", state => {
    state.edit_book(it => it.record_edit(1, "tara"))
    state.edit_page(it => {
      it.revision += 1
      it.passages[0].transcript.print = "and"
      if not is_left { it.corrections[0].state = :to_check }
    })
  })

  if is_left {
    expect broken == "an edit leaves each of its page's corrections to be checked"
  } else {
    expect broken is none
  }
}

const by_a_proofreader: Str =
  "corrections are marked and checked by a proofreader who didn't transcribe the chapter"

test "only a proofreader who didn't transcribe the chapter marks or checks, in their own name" {
  (user, signer) = (each("pranav", "tara", "sunita"), each("pranav", "tara", "sunita"))
  marked = broken_rule(signed_off(), user, state => {
    state.edit_page(it => it.corrections.push(marked_by(signer)))
  })

  checked = broken_rule(with_correction(marked_by("pranav")), user, state => {
    state.edit_page(it => it.check_correction(1, 0, accepted_by(signer)))
  })

  if user == "pranav" and signer == user {
    expect marked is none and checked is none
  } else {
    expect marked == by_a_proofreader and checked == by_a_proofreader
  }
}

test "nothing but an acceptance closes a correction, and none begins closed" {
  sent_back = Decision { ..accepted_by("pranav"), verdict: :send_back }
  has_decision = each(false, true)
  before = with_correction(marked_by("pranav"))
  expect by_a_proofreader == broken_rule(before, "pranav", state => state.edit_page(it => {
    it.corrections[0].state = :closed
    if has_decision { it.corrections[0].decision = sent_back }
  }))

  expect by_a_proofreader == broken_rule(signed_off(), "pranav", state => {
    state.edit_page(it => it.corrections.push(marked_by("pranav").checked(accepted_by("pranav"))))
  })
}

test "without an edit, only a move reopens a correction, and only one that a transcriber closed" {
  (closer, is_moved) = (each("tara", "pranav"), each(false, true))
  before = before_a_move(Page { corrections: [marked_by("pranav").checked(accepted_by(closer))] })
  broken = broken_rule(before, "meera", state => {
    if is_moved { state.edit_book(it => it.move_start(1, 3, ["tara", "asha"])) }
    _ = state.pages.update(("book", 2), page => page.corrections[0].state = :to_check)
  })

  if closer == "tara" and is_moved {
    expect broken is none
  } else {
    expect broken == by_a_proofreader
  }
}
