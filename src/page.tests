// Edits of drawn pages. There are only a few different passages, so they often repeat or move.
import ./decision { Verdict }
import ./samples { brailled }

// The table is empty, so each passage has two findings.
data Drawn { kind: PassageKind, is_reworded: Bool }

fn Drawn.transcript(self) -> Transcript {
  print: Text = if @is_reworded { "a  leaf" } else { "a leaf" }
  Transcript { kind: @kind, print, braille: brailled("⠁ ⠇"), table: "empty" }
}

fn Page.edited(self, sent: [Drawn]) -> Page {
  tables = Map.of_pairs([(Text("empty"), OpenTable { version: 1, reader: Reader([]) })])
  @compared(sent.map(it => it.transcript()), tables)
}

// Each ruling's note says which passage it was given on.
fn ruled_page(passages: [(Drawn, [Verdict?; 2])]) -> Page {
  var page = Page {}.edited(passages.map(((sent, _)) => sent))
  for at, (_, verdicts) in passages {
    for index, given in verdicts {
      verdict = given else continue
      page.rule(1, at, index, Decision { verdict, note: "{at}", by: "pranav", at: Moment.epoch() })
    }
  }

  page
}

test "a passage keeps its rulings in its place, and takes its copies' first send-backs elsewhere" (
  stored: List<(Drawn, [Verdict?; 2])>,
  sent: List<Drawn>,
) {
  earlier = ruled_page(stored)
  for at, passage in earlier.edited(sent).passages {
    if earlier.passages.get(at) is some(same) and same.transcript == passage.transcript {
      expect passage == same
      continue
    }

    twins = earlier.passages.filter(it => it.transcript == passage.transcript)
    expect passage.findings.size == 2
    for index, finding in passage.findings {
      rulings = twins.filter_map(it => it.findings[index].ruling)
      expect finding.ruling == rulings.first_where(it => it.verdict is :send_back)
    }
  }
}
