// Noticing that a page has lost a diagram, and recording a teacher's review of that.
part of page

// Whether it has fewer diagrams than it had, or a description has been relabelled as text.
pub fn Page.has_lost_diagram(self, earlier: Page) -> Bool {
  // The rules and the routes both tell a removal by this.
  claim result
    == (@diagram_count() < earlier.diagram_count()
      or any wording: Text { @has_relabelled(wording, earlier) })

  @diagram_count() < earlier.diagram_count() or earlier.passages.any(passage => {
    passage.transcript.kind is :diagram and @has_relabelled(passage.transcript.print, earlier)
  })
}

fn Page.diagram_count(self) -> Size {
  @passages.count(passage => passage.transcript.kind is :diagram)
}

fn Page.has_relabelled(self, wording: Text, earlier: Page) -> Bool {
  @count_of(:diagram, wording) < earlier.count_of(:diagram, wording)
    and @count_of(:text, wording) > earlier.count_of(:text, wording)
}

fn Page.count_of(self, kind: PassageKind, wording: Text) -> Size {
  @passages.count(it => it.transcript.kind == kind and it.transcript.print == wording)
}

pub proof fn same_text_loses_no_diagram(page: Page, earlier: Page) {
  require page.passages.size == earlier.passages.size
  require every at, passage in page.passages {
    passage.transcript == earlier.passages[at].transcript
  }

  claim not page.has_lost_diagram(earlier)
}

pub fn Page.review_removal(edit self, revision: Int, review: Decision) {
  claim succeeds == (revision == old @revision and old @diagram_removed)
  claim self == if succeeds { Page { ..old self, removal_review: review } } else { old self }

  @check_revision(revision)
  if not @diagram_removed {
    fail error.conflict("No diagram has been removed from this page.", code: "no_removal")
  }

  @removal_review = review
}
