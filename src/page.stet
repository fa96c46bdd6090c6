// One print page: its passages, what the comparison found in each, and what people decided.
import error
import ./braille { Braille, Cell, words_in }
import ./compare { compare, is_complete, Mismatch, reports_unknown }
import ./correction { Correction, Mark }
import ./decision { Decision }
import ./print
import ./symbols { is_in_table, Reader, Symbol, TableName }

part page/comparing
part page/corrections
part page/decisions
part page/inheriting
part page/removals

// A `diagram` is the description that stands in for one.
pub type PassageKind = text | diagram

// What a transcriber submits for one paragraph, heading or description.
pub data Transcript { kind: PassageKind, print: Text, braille: Braille, table: TableName }

pub data Finding { mismatch: Mismatch, ruling: Decision? }

pub fn Finding.is_sent_back(self) -> Bool { @ruling?.verdict == :send_back }

// `findings` came from version `table_version` of the transcript's table, and end with any that
// were sent back and that it no longer finds. `review` is a teacher's decision about a diagram.
pub data Passage {
  transcript: Transcript,
  table_version: Int,
  findings: List<Finding>,
  review: Decision?,
}

// A page that's blank in print has no passages. `diagram_removed` is whether an edit has ever
// removed a diagram, and `removal_review` is a teacher's decision about the latest that did.
// `transcribers` is everyone who has ever changed it, or none if an older build first saved it.
pub data Page {
  revision: Int = 0,
  passages: List<Passage> = [],
  diagram_removed: Bool = false,
  removal_review: Decision? = none,
  corrections: List<Correction> = [],
  transcribers: List<Text>? = none,
}

pub fn Page.transcripts(self) -> List<Transcript> {
  // The rules and the routes both tell an edit by this.
  claim result.size == @passages.size
  claim every at, passage in @passages { result[at] == passage.transcript }

  @passages.map(passage => passage.transcript)
}

// An older build's page stays without a list, since one that began now would leave people out.
pub fn Page.record_transcriber(edit self, transcriber: Text) {
  claim identical(self, Page { ..old self, transcribers: @transcribers })
  claim if @transcribers is some(people) {
    old @transcribers is some(earlier)
      and every person in people { person == transcriber or earlier.has(person) }
  }

  if edit @transcribers is some(ids) { ids.push_unique(transcriber) }
}

pub fn Page.may_be_work_of(self, transcriber: Text) -> Bool {
  ids = @transcribers else return true
  ids.has(transcriber)
}

pub spec fn Page.braille_lines(self) -> [List<Cell>] {
  @passages.map(passage => passage.transcript).flat_map(transcript => transcript.braille.lines)
}

pub spec fn Page.is_accepted(self) -> Bool {
  is_removal_accepted = not @diagram_removed or @removal_review?.verdict == :accept
  are_corrections_closed = every correction in @corrections { correction.state is :closed }
  is_removal_accepted and are_corrections_closed and every passage in @passages {
    (passage.transcript.kind is :text or passage.review?.verdict == :accept)
      and every finding in passage.findings { finding.ruling?.verdict == :accept }
  }
}

pub fn Page.check_revision(self, revision: Int) {
  if revision != @revision {
    fail error.conflict("The page is now at revision {@revision}. Read it again.", code: "changed")
  }
}
