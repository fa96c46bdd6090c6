// One print page: its passages, what the comparison found in each, and what people decided.
import error
import ./braille { Braille }
import ./compare { compare, Mismatch }
import ./decision { Decision }
import ./print
import ./symbols { is_in_table, Reader, TableName }

// A `diagram` is the description that stands in for one.
pub type PassageKind = text | diagram

// What a transcriber submits for one paragraph, heading or description.
pub data Transcript { kind: PassageKind, print: Text, braille: Braille, table: TableName }

pub data Finding { mismatch: Mismatch, ruling: Decision? }

// `findings` came from version `table_version` of the transcript's table. `review` is a teacher's
// decision about a diagram.
pub data Passage {
  transcript: Transcript,
  table_version: Int,
  findings: List<Finding>,
  review: Decision?,
}

// A page that's blank in print has no passages.
pub data Page { revision: Int = 0, passages: List<Passage> = [] }

// A symbol table that's ready for use.
pub data OpenTable { version: Int, reader: Reader }

pub fn Page.transcripts(self) -> List<Transcript> { @passages.map(passage => passage.transcript) }

// Returns the page that these transcripts make, once they've been compared with their print. A
// passage keeps its decisions only if it's in the same place, and says just what it did.
pub fn Page.compared(self, transcripts: [Transcript], tables: Map<Text, OpenTable>) -> Page {
  claim result.passages.size == transcripts.size
  claim every at, passage in result.passages {
    passage.transcript == transcripts[at]
      and tables.get(transcripts[at].table) is some(open)
      and passage.refers_unknown_cells(open)
      and (passage.is_undecided() or @passages.get(at)?.transcript == transcripts[at])
  }

  var passages = List<Passage>()
  for at, transcript in transcripts {
    open = tables.get(transcript.table) else panic("the caller opens every table")
    passages.push(compare_passage(transcript, open, @passages.get(at)))
  }

  Page { revision: @revision + 1, passages }
}

spec fn Passage.refers_unknown_cells(self, open: OpenTable) -> Bool {
  @table_version == open.version and every at, word in @transcript.braille.words() {
    is_in_table(open.reader.symbols, word) or any finding in @findings {
      finding.mismatch.word == at and finding.mismatch.problem is :unknown_cells(_, _, _)
    }
  }
}

spec fn Passage.is_undecided(self) -> Bool {
  @review is none and every finding in @findings { finding.ruling is none }
}

fn compare_passage(transcript: Transcript, open: OpenTable, earlier: read Passage?) -> Passage {
  var rulings = Map<Mismatch, Decision>(), review: Decision? = none
  if earlier is some(same) and same.transcript == transcript {
    review = same.review
    for finding in same.findings {
      if finding.ruling is some(ruling) { rulings[finding.mismatch] = ruling }
    }
  }

  mismatches = compare(open.reader, print.words(transcript.print), transcript.braille.words())
  findings = mismatches.map(mismatch => Finding { mismatch, ruling: rulings.get(mismatch) })
  Passage { transcript, table_version: open.version, findings, review }
}

pub fn Page.rule(
  edit self,
  revision: Int,
  passage_index: Int,
  finding_index: Int,
  ruling: Decision,
) {
  @check_revision(revision)
  edit passage = @passages.get(passage_index) else fail no_such_passage()
  edit finding = passage.findings.get(finding_index)
    else fail error.not_found("The passage has no such finding.")
  finding.ruling = ruling
}

pub fn Page.review(edit self, revision: Int, passage_index: Int, review: Decision) {
  @check_revision(revision)
  edit passage = @passages.get(passage_index) else fail no_such_passage()
  if passage.transcript.kind is not :diagram {
    fail error.conflict("That passage does not describe a diagram.", code: "not_a_diagram")
  }

  passage.review = review
}

fn no_such_passage() -> error.Error { error.not_found("The page has no such passage.") }

fn Page.check_revision(self, revision: Int) {
  if revision != @revision {
    fail error.conflict("The page is now at revision {@revision}. Read it again.", code: "changed")
  }
}
