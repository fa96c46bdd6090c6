// Recording a ruling on a finding, or a review of a description.
part of page

pub fn Page.rule(
  edit self,
  revision: Int,
  passage_index: Int,
  finding_index: Int,
  ruling: Decision,
) {
  claim succeeds
    == (revision == old @revision
      and (old @passages).get(passage_index) is some(named)
      and 0 <= finding_index < named.findings.size)

  // The ruling goes to the finding that it names, and nothing else changes.
  claim self
    == if succeeds {
      (old self).with_ruling(passage_index, finding_index, ruling)
    } else {
      old self
    }

  @check_revision(revision)
  edit passage = @passages.get(passage_index) else fail no_such_passage()
  edit finding = passage.findings.get(finding_index)
    else fail error.not_found("The passage has no such finding.")
  finding.ruling = ruling
}

spec fn Page.with_ruling(self, at: Int, index: Int, ruling: Decision) -> Page {
  passage = @passages.get(at) else return self
  finding = passage.findings.get(index) else return self
  findings = passage.findings.with_item_at(index, Finding { ..finding, ruling })
  Page { ..self, passages: @passages.with_item_at(at, Passage { ..passage, findings }) }
}

pub fn Page.review(edit self, revision: Int, passage_index: Int, review: Decision) {
  claim succeeds
    == (revision == old @revision
      and (old @passages).get(passage_index) is some(named)
      and named.transcript.kind is :diagram)

  claim self == if succeeds { (old self).with_review(passage_index, review) } else { old self }

  @check_revision(revision)
  edit passage = @passages.get(passage_index) else fail no_such_passage()
  if passage.transcript.kind is not :diagram {
    fail error.conflict("That passage does not describe a diagram.", code: "not_a_diagram")
  }

  passage.review = review
}

spec fn Page.with_review(self, at: Int, review: Decision) -> Page {
  passage = @passages.get(at) else return self
  Page { ..self, passages: @passages.with_item_at(at, Passage { ..passage, review }) }
}

fn no_such_passage() -> error.Error { error.not_found("The page has no such passage.") }
