// One print page: its passages, and what the comparison found in each.
import ./braille { Braille }
import ./compare { compare, Mismatch }
import ./print
import ./symbols { Reader, TableName }

// A `diagram` is the description that stands in for one.
pub type PassageKind = text | diagram

// What a transcriber submits for one paragraph, heading or description.
pub data Transcript { kind: PassageKind, print: Text, braille: Braille, table: TableName }

pub data Finding { mismatch: Mismatch }

// `findings` came from version `table_version` of the transcript's table.
pub data Passage { transcript: Transcript, table_version: Int, findings: List<Finding> }

// A page that's blank in print has no passages.
pub data Page { revision: Int = 0, passages: List<Passage> = [] }

// A symbol table that's ready for use.
pub data OpenTable { version: Int, reader: Reader }

pub fn Page.transcripts(self) -> List<Transcript> { @passages.map(passage => passage.transcript) }

// Returns the page that these transcripts make, once they've been compared with their print.
pub fn Page.compared(self, transcripts: [Transcript], tables: Map<Text, OpenTable>) -> Page {
  passages = transcripts.map(transcript => {
    compare_passage(
      transcript,
      tables.get(transcript.table) else panic("the caller opens every table"),
    )
  })

  Page { revision: @revision + 1, passages }
}

fn compare_passage(transcript: Transcript, open: OpenTable) -> Passage {
  mismatches = compare(open.reader, print.words(transcript.print), transcript.braille.words())
  Passage {
    transcript,
    table_version: open.version,
    findings: mismatches.map(mismatch => Finding { mismatch }),
  }
}
