// Comparing a page's braille with its print, in an edit or a recheck.
part of page

// A symbol table that's ready for use.
pub data OpenTable { version: Int, reader: Reader }

// Returns the page that these transcripts make, once they've been compared with their print. A
// passage that says just what it did keeps its decisions if it's in the same place, and any other
// takes only its twins' send-backs. That's all that a recheck does, and editing.stet has the rest
// of an edit.
pub fn Page.compared(self, transcripts: [Transcript], tables: Map<Text, OpenTable>) -> Page {
  claim result.revision > @revision
  claim result.passages.size == transcripts.size
  claim every at, passage in result.passages {
    passage.transcript == transcripts[at]
      and tables.get(transcripts[at].table) is some(open)
      and passage.is_compared_by(open)
      and passage.inherits_from(self, at)
  }

  claim result == Page { ..self, revision: result.revision, passages: result.passages }

  var passages = List<Passage>()
  for at, transcript in transcripts {
    open = tables.get(transcript.table) else panic("the caller opens every table")
    passages.push(compare_passage(transcript, open, self, at))
  }

  Page { ..self, revision: @revision + 1, passages }
}

fn compare_passage(transcript: Transcript, open: OpenTable, earlier: Page, at: Int) -> Passage {
  claim result.transcript == transcript
  claim result.is_compared_by(open)
  claim result.inherits_from(earlier, at)

  var inherited = List<Finding>(), review: Decision? = none
  if earlier.passages.get(at) is some(same) and same.transcript == transcript {
    (inherited, review) = (same.findings, same.review)
  } else {
    inherited = earlier.send_backs_of(transcript)
  }

  var rulings = Map<Mismatch, Decision>()
  for index, finding in inherited {
    invariant every mismatch, ruling in rulings { inherited.has(Finding { mismatch, ruling }) }
    invariant every done in inherited[..index] { done.ruling is none or rulings.has(done.mismatch) }

    if finding.ruling is some(ruling) { rulings[finding.mismatch] = ruling }
  }

  mismatches = compare(open.reader, print.words(transcript.print), transcript.braille.words())
  found = Set.of(mismatches)
  findings = mismatches.map(mismatch => Finding { mismatch, ruling: rulings.get(mismatch) })
    + inherited.filter(finding => finding.is_sent_back() and not found.has(finding.mismatch))
  Passage { transcript, table_version: open.version, findings, review }
}

// Its findings begin with all that the comparison found. Any others were sent back.
spec fn Passage.is_compared_by(self, open: OpenTable) -> Bool {
  (printed, brailled) = (print.words(@transcript.print), @transcript.braille.words())
  found = compare(open.reader, printed, brailled)
  @table_version == open.version
    and @mismatches().first_items(found.size) == found
    and is_complete(found, open.reader.symbols, printed, brailled)
    and (every kept in @findings[found.size..] {
      kept.ruling?.verdict == :send_back and not found.has(kept.mismatch)
    })
    and refers_unknown_cells(@mismatches(), @transcript.braille, open.reader.symbols)
}

pub spec fn Passage.mismatches(self) -> [Mismatch] { @findings.map(finding => finding.mismatch) }

pub spec fn refers_unknown_cells(
  mismatches: [Mismatch],
  braille: Braille,
  symbols: [Symbol],
) -> Bool {
  opaque
  every at, word in words_in(braille.lines) {
    is_in_table(symbols, word) or reports_unknown(mismatches, at)
  }
}
