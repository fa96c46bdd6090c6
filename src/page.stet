// One print page: its passages, what the comparison found in each, and what people decided.
import error
import ./braille { Braille, Cell, words_in }
import ./compare { compare, is_complete, Mismatch, reports_unknown }
import ./correction { Correction, Mark }
import ./decision { Decision }
import ./print
import ./symbols { is_in_table, Reader, Symbol, TableName }

// A `diagram` is the description that stands in for one.
pub type PassageKind = text | diagram

// What a transcriber submits for one paragraph, heading or description.
pub data Transcript { kind: PassageKind, print: Text, braille: Braille, table: TableName }

pub data Finding { mismatch: Mismatch, ruling: Decision? }

pub fn Finding.is_sent_back(self) -> Bool { @ruling?.verdict == :send_back }

// `findings` came from version `table_version` of the transcript's table, and end with any that
// were sent back and that it no longer finds. `review` is a teacher's decision about a diagram.
pub data Passage {
  transcript: Transcript,
  table_version: Int,
  findings: List<Finding>,
  review: Decision?,
}

// A page that's blank in print has no passages. `diagram_removed` is whether an edit has ever
// removed a diagram, and `removal_review` is a teacher's decision about the latest that did.
// `transcribers` is everyone who has ever changed it, or none if an older build first saved it.
pub data Page {
  revision: Int = 0,
  passages: List<Passage> = [],
  diagram_removed: Bool = false,
  removal_review: Decision? = none,
  corrections: List<Correction> = [],
  transcribers: List<Text>? = none,
}

const max_corrections = 200

// A symbol table that's ready for use.
pub data OpenTable { version: Int, reader: Reader }

pub fn Page.transcripts(self) -> List<Transcript> {
  // The rules and the routes both tell an edit by this.
  claim result.size == @passages.size
  claim every at, passage in @passages { result[at] == passage.transcript }

  @passages.map(passage => passage.transcript)
}

fn Page.diagram_count(self) -> Size {
  @passages.count(passage => passage.transcript.kind is :diagram)
}

// Whether it has fewer diagrams than it had, or a description has been relabelled as text.
pub fn Page.has_lost_diagram(self, earlier: Page) -> Bool {
  // The rules and the routes both tell a removal by this.
  claim result
    == (@diagram_count() < earlier.diagram_count()
      or any wording: Text { @has_relabelled(wording, earlier) })

  @diagram_count() < earlier.diagram_count() or earlier.passages.any(passage => {
    passage.transcript.kind is :diagram and @has_relabelled(passage.transcript.print, earlier)
  })
}

fn Page.has_relabelled(self, wording: Text, earlier: Page) -> Bool {
  @count_of(:diagram, wording) < earlier.count_of(:diagram, wording)
    and @count_of(:text, wording) > earlier.count_of(:text, wording)
}

fn Page.count_of(self, kind: PassageKind, wording: Text) -> Size {
  @passages.count(it => it.transcript.kind == kind and it.transcript.print == wording)
}

// An older build's page stays without a list, since one that began now would leave people out.
pub fn Page.record_transcriber(edit self, transcriber: Text) {
  claim identical(self, Page { ..old self, transcribers: @transcribers })
  claim if @transcribers is some(people) {
    old @transcribers is some(earlier)
      and every person in people { person == transcriber or earlier.has(person) }
  }

  if edit @transcribers is some(ids) { ids.push_unique(transcriber) }
}

pub fn Page.may_be_work_of(self, transcriber: Text) -> Bool {
  ids = @transcribers else return true
  ids.has(transcriber)
}

pub spec fn Page.braille_lines(self) -> [List<Cell>] {
  @passages.map(passage => passage.transcript).flat_map(transcript => transcript.braille.lines)
}

// Returns the page that these transcripts make, once they've been compared with their print. A
// passage that says just what it did keeps its decisions if it's in the same place, and only its
// send-backs if it isn't. That's all that a recheck does, and editing.stet has the rest of an edit.
pub fn Page.compared(self, transcripts: [Transcript], tables: Map<Text, OpenTable>) -> Page {
  claim result.revision > @revision
  claim result.passages.size == transcripts.size
  claim every at, passage in result.passages {
    passage.transcript == transcripts[at]
      and tables.get(transcripts[at].table) is some(open)
      and passage.is_compared_by(open)
      and passage.inherits_from(self, at)
  }

  claim result == Page { ..self, revision: result.revision, passages: result.passages }

  var passages = List<Passage>()
  for at, transcript in transcripts {
    open = tables.get(transcript.table) else panic("the caller opens every table")
    passages.push(compare_passage(transcript, open, self, at))
  }

  Page { ..self, revision: @revision + 1, passages }
}

pub spec fn Passage.mismatches(self) -> [Mismatch] { @findings.map(finding => finding.mismatch) }

pub spec fn Passage.has_send_back(self, mismatch: Mismatch) -> Bool {
  any finding in @findings {
    finding.mismatch == mismatch and finding.ruling?.verdict == :send_back
  }
}

// Its twins are the passages that say just what it does.
pub spec fn Passage.has_twins_send_backs(self, earlier: Page) -> Bool {
  opaque
  every twin in earlier.passages {
    twin.transcript != @transcript or every finding in twin.findings {
      finding.ruling?.verdict != :send_back or @has_send_back(finding.mismatch)
    }
  }
}

// Its findings begin with all that the comparison found. Any others were sent back.
spec fn Passage.is_compared_by(self, open: OpenTable) -> Bool {
  (printed, brailled) = (print.words(@transcript.print), @transcript.braille.words())
  found = compare(open.reader, printed, brailled)
  @table_version == open.version
    and @mismatches().first_items(found.size) == found
    and is_complete(found, open.reader.symbols, printed, brailled)
    and (every kept in @findings[found.size..] {
      kept.ruling?.verdict == :send_back and not found.has(kept.mismatch)
    })
    and refers_unknown_cells(@mismatches(), @transcript.braille, open.reader.symbols)
}

pub spec fn refers_unknown_cells(
  mismatches: [Mismatch],
  braille: Braille,
  symbols: [Symbol],
) -> Bool {
  opaque
  every at, word in words_in(braille.lines) {
    is_in_table(symbols, word) or reports_unknown(mismatches, at)
  }
}

// A passage that's unchanged and in its place keeps its review and the findings that were sent
// back, and each ruling stays with the very mismatch that it was about. Any other has the
// send-backs of its twins, and no other decisions.
spec fn Passage.inherits_from(self, earlier: Page, at: Int) -> Bool {
  if earlier.passages.get(at) is some(same) and same.transcript == @transcript {
    keeps_send_backs = every ruled in same.findings {
      ruled.ruling?.verdict != :send_back or any finding in @findings {
        finding.mismatch == ruled.mismatch and finding.ruling is not none
      }
    }

    @review == same.review and keeps_send_backs and every finding in @findings {
      if finding.ruling is none {
        every ruled in same.findings { ruled.mismatch != finding.mismatch or ruled.ruling is none }
      } else {
        same.findings.has(finding)
      }
    }
  } else {
    sent_back = earlier.send_backs_of(@transcript)
    @review is none
      and @has_twins_send_backs(earlier)
      and every finding in @findings { finding.ruling is none or sent_back.has(finding) }
  }
}

fn compare_passage(transcript: Transcript, open: OpenTable, earlier: Page, at: Int) -> Passage {
  claim result.transcript == transcript
  claim result.is_compared_by(open)
  claim result.inherits_from(earlier, at)

  var inherited = List<Finding>(), review: Decision? = none
  if earlier.passages.get(at) is some(same) and same.transcript == transcript {
    (inherited, review) = (same.findings, same.review)
  } else {
    inherited = earlier.send_backs_of(transcript)
  }

  var rulings = Map<Mismatch, Decision>()
  for index, finding in inherited {
    invariant every mismatch, ruling in rulings { inherited.has(Finding { mismatch, ruling }) }
    invariant every done in inherited[..index] { done.ruling is none or rulings.has(done.mismatch) }

    if finding.ruling is some(ruling) { rulings[finding.mismatch] = ruling }
  }

  mismatches = compare(open.reader, print.words(transcript.print), transcript.braille.words())
  found = Set.of(mismatches)
  findings = mismatches.map(mismatch => Finding { mismatch, ruling: rulings.get(mismatch) })
    + inherited.filter(finding => finding.is_sent_back() and not found.has(finding.mismatch))
  Passage { transcript, table_version: open.version, findings, review }
}

// The findings that were sent back on passages with this transcript. One that several of them have
// is the first one's.
pub fn Page.send_backs_of(self, transcript: Transcript) -> List<Finding> {
  claim every finding in result {
    finding.ruling?.verdict == :send_back
      and any twin in @passages { twin.transcript == transcript and twin.findings.has(finding) }
  }

  claim every twin in @passages {
    twin.transcript != transcript or every finding in twin.findings {
      finding.ruling?.verdict != :send_back
        or any kept in result { kept.mismatch == finding.mismatch }
    }
  }

  var sent_back = List<Finding>(), seen = Set<Mismatch>()
  for passage in @passages {
    if passage.transcript != transcript { continue }
    for finding in passage.findings {
      if finding.is_sent_back() and not seen.has(finding.mismatch) {
        seen.add(finding.mismatch)
        sent_back.push(finding)
      }
    }
  }

  sent_back
}

pub fn Page.rule(
  edit self,
  revision: Int,
  passage_index: Int,
  finding_index: Int,
  ruling: Decision,
) {
  claim succeeds
    == (revision == old @revision
      and (old @passages).get(passage_index) is some(named)
      and 0 <= finding_index < named.findings.size)

  // The ruling goes to the finding that it names, and nothing else changes.
  claim self
    == if succeeds {
      (old self).with_ruling(passage_index, finding_index, ruling)
    } else {
      old self
    }

  @check_revision(revision)
  edit passage = @passages.get(passage_index) else fail no_such_passage()
  edit finding = passage.findings.get(finding_index)
    else fail error.not_found("The passage has no such finding.")
  finding.ruling = ruling
}

pub fn Page.review(edit self, revision: Int, passage_index: Int, review: Decision) {
  claim succeeds
    == (revision == old @revision
      and (old @passages).get(passage_index) is some(named)
      and named.transcript.kind is :diagram)

  claim self == if succeeds { (old self).with_review(passage_index, review) } else { old self }

  @check_revision(revision)
  edit passage = @passages.get(passage_index) else fail no_such_passage()
  if passage.transcript.kind is not :diagram {
    fail error.conflict("That passage does not describe a diagram.", code: "not_a_diagram")
  }

  passage.review = review
}

pub fn Page.review_removal(edit self, revision: Int, review: Decision) {
  claim succeeds == (revision == old @revision and old @diagram_removed)
  claim self == if succeeds { Page { ..old self, removal_review: review } } else { old self }

  @check_revision(revision)
  if not @diagram_removed {
    fail error.conflict("No diagram has been removed from this page.", code: "no_removal")
  }

  @removal_review = review
}

// Returns the new correction's index.
pub fn Page.add_correction(edit self, mark: Mark) -> Size {
  claim succeeds == ((old @corrections).size < 200)
  claim if succeeds { @corrections == old @corrections + [Correction { mark }] }
  claim self == Page { ..old self, corrections: @corrections }

  if @corrections.size >= max_corrections {
    fail error.conflict(
      "That print page already has {max_corrections} corrections.",
      code: "too_many_corrections",
    )
  }

  @corrections.push(Correction { mark })
  @corrections.size - 1
}

pub fn Page.check_correction(edit self, revision: Int, index: Int, decision: Decision) {
  claim succeeds == (revision == old @revision and 0 <= index < (old @corrections).size)
  claim self == if succeeds { (old self).with_check(index, decision) } else { old self }

  @check_revision(revision)
  correction = @corrections.get(index) else fail error.not_found("The page has no such correction.")
  @corrections[index] = correction.checked(decision)
}

// Leaves each correction that one of these people closed to be checked again.
pub fn Page.undo_checks_by(edit self, people: [Text]) {
  claim @has_undone_checks(old self, people)

  @corrections = @corrections.map(it => if it.was_closed_by(people) { it.reopened() } else { it })
}

pub spec fn Page.has_undone_checks(self, earlier: Page, people: [Text]) -> Bool {
  identical(self, Page { ..earlier, corrections: @corrections })
    and @corrections.size == earlier.corrections.size
    and every at, correction in @corrections {
      correction.mark == earlier.corrections[at].mark
        and correction.decision == earlier.corrections[at].decision
        and if earlier.corrections[at].was_closed_by(people) {
          correction.state is :to_check
        } else {
          correction.state == earlier.corrections[at].state
        }
    }
}

spec fn Page.with_ruling(self, at: Int, index: Int, ruling: Decision) -> Page {
  passage = @passages.get(at) else return self
  finding = passage.findings.get(index) else return self
  findings = passage.findings.with_item_at(index, Finding { ..finding, ruling })
  Page { ..self, passages: @passages.with_item_at(at, Passage { ..passage, findings }) }
}

spec fn Page.with_review(self, at: Int, review: Decision) -> Page {
  passage = @passages.get(at) else return self
  Page { ..self, passages: @passages.with_item_at(at, Passage { ..passage, review }) }
}

spec fn Page.with_check(self, at: Int, decision: Decision) -> Page {
  correction = @corrections.get(at) else return self
  Page { ..self, corrections: @corrections.with_item_at(at, correction.checked(decision)) }
}

pub spec fn Page.is_accepted(self) -> Bool {
  is_removal_accepted = not @diagram_removed or @removal_review?.verdict == :accept
  are_corrections_closed = every correction in @corrections { correction.state is :closed }
  is_removal_accepted and are_corrections_closed and every passage in @passages {
    (passage.transcript.kind is :text or passage.review?.verdict == :accept)
      and every finding in passage.findings { finding.ruling?.verdict == :accept }
  }
}

fn no_such_passage() -> error.Error { error.not_found("The page has no such passage.") }

pub fn Page.check_revision(self, revision: Int) {
  if revision != @revision {
    fail error.conflict("The page is now at revision {@revision}. Read it again.", code: "changed")
  }
}
