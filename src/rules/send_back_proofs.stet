// Why the rule in send_backs.stet is enough when passages are added, removed or reordered.
part of rules

// A passage may land where an accepted twin was, and so take nothing. But unless one of them was
// removed, another is then in a new place, and has the send-back.
pub proof fn other_passages_lift_no_send_back(
  page: Page,
  earlier: Page,
  at: Int,
  mismatch: Mismatch,
) {
  require no_passage_loses_send_backs(page, earlier)
  claim if earlier.passages.get(at) is some(moved)
      and moved.has_send_back(mismatch)
      and page.passages.get(at)?.transcript != moved.transcript
      and twin_count(page.passages, moved) >= twin_count(earlier.passages, moved) {
    any twin in page.passages {
      twin.transcript == moved.transcript and twin.has_send_back(mismatch)
    }
  }

  if earlier.passages.get(at) is some(moved) {
    twins_need_places(page.passages, earlier.passages, moved, at)
  }
}

spec fn twin_count(passages: [Passage], passage: Passage) -> Int {
  passages.count(it => it.transcript == passage.transcript)
}

// If no twin is in a new place, there can't be more of them, and there are fewer if one has left.
proof fn twins_need_places(now: [Passage], was: [Passage], moved: Passage, left: Int) {
  decreases now.size
  claim if every at, it in now {
    it.transcript != moved.transcript or was.get(at)?.transcript == moved.transcript
  } {
    has_left = was.get(left)?.transcript == moved.transcript
      and now.get(left)?.transcript != moved.transcript
    twin_count(now, moved) + Int(has_left) <= twin_count(was, moved)
  }

  if now.size > 0 and was.size > 0 { twins_need_places(now[1..], was[1..], moved, left - 1) }
}
