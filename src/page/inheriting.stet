// Which of a page's decisions a passage has when the page is compared again. Two passages are
// twins if they have the same transcript.
part of page

// The findings that were sent back on passages with this transcript. One that several of them have
// is the first one's.
pub fn Page.send_backs_of(self, transcript: Transcript) -> List<Finding> {
  claim every finding in result {
    finding.ruling?.verdict == :send_back
      and any twin in @passages { twin.transcript == transcript and twin.findings.has(finding) }
  }

  claim every twin in @passages {
    twin.transcript != transcript or every finding in twin.findings {
      finding.ruling?.verdict != :send_back
        or any kept in result { kept.mismatch == finding.mismatch }
    }
  }

  var sent_back = List<Finding>(), seen = Set<Mismatch>()
  for passage in @passages {
    if passage.transcript != transcript { continue }
    for finding in passage.findings {
      if finding.is_sent_back() and not seen.has(finding.mismatch) {
        seen.add(finding.mismatch)
        sent_back.push(finding)
      }
    }
  }

  sent_back
}

// A passage that's unchanged and in its place keeps its review and the findings that were sent
// back, and each ruling stays with the very mismatch that it was about. Any other has the
// send-backs of its twins, and no other decisions.
spec fn Passage.inherits_from(self, earlier: Page, at: Int) -> Bool {
  if earlier.passages.get(at) is some(same) and same.transcript == @transcript {
    keeps_send_backs = every ruled in same.findings {
      ruled.ruling?.verdict != :send_back or any finding in @findings {
        finding.mismatch == ruled.mismatch and finding.ruling is not none
      }
    }

    @review == same.review and keeps_send_backs and every finding in @findings {
      if finding.ruling is none {
        every ruled in same.findings { ruled.mismatch != finding.mismatch or ruled.ruling is none }
      } else {
        same.findings.has(finding)
      }
    }
  } else {
    sent_back = earlier.send_backs_of(@transcript)
    @review is none
      and @has_twins_send_backs(earlier)
      and every finding in @findings { finding.ruling is none or sent_back.has(finding) }
  }
}

pub spec fn Passage.has_twins_send_backs(self, earlier: Page) -> Bool {
  opaque
  every twin in earlier.passages {
    twin.transcript != @transcript or every finding in twin.findings {
      finding.ruling?.verdict != :send_back or @has_send_back(finding.mismatch)
    }
  }
}

pub spec fn Passage.has_send_back(self, mismatch: Mismatch) -> Bool {
  any finding in @findings {
    finding.mismatch == mismatch and finding.ruling?.verdict == :send_back
  }
}
