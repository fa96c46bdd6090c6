// Edits of drawn pages. There are only a few different passages, so they often repeat or move.
import ./decision { Decision, Verdict }
import ./page { PassageKind }
import ./samples { brailled }
import ./symbols { Reader }

// The table is empty, so each passage has two findings.
data Drawn { kind: PassageKind, is_reworded: Bool }

fn Drawn.transcript(self) -> Transcript {
  print: Text = if @is_reworded { "a  leaf" } else { "a leaf" }
  Transcript { kind: @kind, print, braille: brailled("⠁ ⠇"), table: "empty" }
}

fn Page.edited_to(self, sent: [Drawn]) -> Page {
  tables = Map.of_pairs([(Text("empty"), OpenTable { version: 1, reader: Reader([]) })])
  edited(self, sent.map(it => it.transcript()), tables, "tara")
}

// Each ruling's note says which passage it was given on.
fn ruled_page(passages: [(Drawn, [Verdict?; 2])]) -> Page {
  var page = Page {}.edited_to(passages.map(((sent, _)) => sent))
  for at, (_, verdicts) in passages {
    for index, given in verdicts {
      verdict = given else continue
      page.rule(1, at, index, Decision { verdict, note: "{at}", by: "pranav", at: Moment.epoch() })
    }
  }

  page
}

test "a passage keeps its rulings in its place, and takes its twins' first send-backs elsewhere" (
  stored: List<(Drawn, [Verdict?; 2])>,
  sent: List<Drawn>,
) {
  earlier = ruled_page(stored)
  for at, passage in earlier.edited_to(sent).passages {
    if earlier.passages.get(at) is some(same) and same.transcript == passage.transcript {
      expect passage == same
      continue
    }

    twins = earlier.passages.filter(it => it.transcript == passage.transcript)
    expect passage.findings.size == 2
    for index, finding in passage.findings {
      rulings = twins.filter_map(it => it.findings[index].ruling)
      expect finding.ruling == rulings.first_where(it => it.verdict is :send_back)
    }
  }
}

fn each_short_page() -> List<Drawn> {
  List.filled_by(each(0..=3), _ => Drawn {
    kind: each(PassageKind.all),
    is_reworded: each(false, true),
  })
}

test "a page loses a diagram just when it has fewer, or some wording turns from diagram to text" {
  (stored, sent) = (each_short_page(), each_short_page())

  // These are how many the page gains, of each wording.
  var diagrams = [0, 0], texts = [0, 0]
  for (passage, gain) in stored.map(it => (it, -1)) + sent.map(it => (it, 1)) {
    edit gains = if passage.kind is :diagram { diagrams } else { texts }
    gains[Int(passage.is_reworded)] += gain
  }

  expect Page {}.edited_to(stored).edited_to(sent).diagram_removed
    == (diagrams.sum() < 0 or [0, 1].any(at => diagrams[at] < 0 and texts[at] > 0))
}
