// Adding, checking and reopening a page's corrections.
part of page

const max_corrections = 200

// Returns the new correction's index.
pub fn Page.add_correction(edit self, mark: Mark) -> Size {
  claim succeeds == ((old @corrections).size < 200)
  claim if succeeds { @corrections == old @corrections + [Correction { mark }] }
  claim self == Page { ..old self, corrections: @corrections }

  if @corrections.size >= max_corrections {
    fail error.conflict(
      "That print page already has {max_corrections} corrections.",
      code: "too_many_corrections",
    )
  }

  @corrections.push(Correction { mark })
  @corrections.size - 1
}

pub fn Page.check_correction(edit self, revision: Int, index: Int, decision: Decision) {
  claim succeeds == (revision == old @revision and 0 <= index < (old @corrections).size)
  claim self == if succeeds { (old self).with_check(index, decision) } else { old self }

  @check_revision(revision)
  correction = @corrections.get(index) else fail error.not_found("The page has no such correction.")
  @corrections[index] = correction.checked(decision)
}

spec fn Page.with_check(self, at: Int, decision: Decision) -> Page {
  correction = @corrections.get(at) else return self
  Page { ..self, corrections: @corrections.with_item_at(at, correction.checked(decision)) }
}

pub fn Page.reopen_corrections_closed_by(edit self, people: [Text]) {
  claim @is_reopened_from(old self, people)

  @corrections = @corrections.map(it => if it.was_closed_by(people) { it.reopened() } else { it })
}

pub spec fn Page.is_reopened_from(self, earlier: Page, people: [Text]) -> Bool {
  identical(self, Page { ..earlier, corrections: @corrections })
    and @corrections.size == earlier.corrections.size
    and every at, correction in @corrections {
      correction.mark == earlier.corrections[at].mark
        and correction.decision == earlier.corrections[at].decision
        and if earlier.corrections[at].was_closed_by(people) {
          correction.state is :to_check
        } else {
          correction.state == earlier.corrections[at].state
        }
    }
}
