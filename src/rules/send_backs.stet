// A finding that was sent back isn't lost in a recheck, or in an edit of other passages.
part of rules

// While a passage is unchanged, only another ruling ends one that sent it back, wherever on its
// page the passage goes.
pub fn no_page_loses_send_backs(before: State, after: State) -> Bool {
  after.pages.all_changes(before.pages, (_, was, now) => {
    earlier = was else return true
    page = now else return false
    no_passage_loses_send_backs(page, earlier)
  })
}

fn no_passage_loses_send_backs(page: Page, earlier: Page) -> Bool {
  every at, passage in page.passages {
    if earlier.passages.get(at) is some(same) and same.transcript == passage.transcript {
      own_send_backs_are_still_ruled(passage, same)
    } else {
      inherits_twins_send_backs(passage, earlier)
    }
  }
}

// A proofreader may since have accepted one, so any ruling will do.
fn own_send_backs_are_still_ruled(passage: Passage, earlier: Passage) -> Bool {
  claim result == every sent_back in earlier.findings {
    sent_back.ruling?.verdict != :send_back or any finding in passage.findings {
      finding.mismatch == sent_back.mismatch and finding.ruling is not none
    }
  }

  ruled = Set.of(passage.findings.filter(it => it.ruling is not none).map(it => it.mismatch))
  earlier.findings.all(
    finding => finding.ruling?.verdict != :send_back or ruled.has(finding.mismatch)
  )
}

fn inherits_twins_send_backs(passage: Passage, earlier: Page) -> Bool {
  claim result == passage.has_twins_send_backs(earlier)

  taken = Set.of(passage.findings.filter(it => it.is_sent_back()).map(it => it.mismatch))
  earlier.passages.all(twin => {
    twin.transcript != passage.transcript
      or twin.findings.all(finding => not finding.is_sent_back() or taken.has(finding.mismatch))
  })
}
