// The automatic comparison of braille with its print, word by word.
import diff
import ./braille { Sequence }
import ./symbols { is_in_table, Reader, Reading, reads_as, Symbol }

pub type Problem =
  | unknown_cells(braille: Sequence, unknown: List<Sequence>, print: Text?)
  | different_word(braille: Sequence, reads: Text, print: Text)
  | extra_word(braille: Sequence, reads: Text)
  | missing_words(List<Text>)

// `word` is the index of the braille word. For missing words, it's the one that they belong before.
pub data Mismatch { word: Size, problem: Problem }

pub fn compare(reader: Reader, printed: [Text], brailled: [Sequence]) -> List<Mismatch> {
  // A word with cells that are missing from the table is always reported, whatever the print says.
  claim every at in 0..brailled.size {
    is_in_table(reader.symbols, brailled[at].cells) or reports_unknown(result, at)
  }

  // Braille passes in silence only if it reads as the print does, word for word.
  claim if result.is_empty() {
    brailled.size == printed.size
      and every at in 0..printed.size { reads_as(reader.symbols, brailled[at], printed[at]) }
  }

  // Nor can one mismatch hide behind another.
  claim is_complete(result, reader.symbols, printed, brailled)

  readings = brailled.map(word => reader.read(word))
  list_mismatches(printed, brailled, readings, propose_partners(printed, readings))
}

pub spec fn reports_unknown(mismatches: [Mismatch], word: Int) -> Bool {
  any mismatch in mismatches {
    mismatch.word == word and mismatch.problem is :unknown_cells(_, _, _)
  }
}

// Whether the braille reads as the print does, once the words that the mismatches name are struck
// out of both.
pub spec fn is_complete(
  mismatches: [Mismatch],
  symbols: [Symbol],
  printed: [Text],
  brailled: [Sequence],
) -> Bool {
  any readings: List<Reading> {
    readings.size == brailled.size
      and accounts_for(mismatches, printed, readings)
      and every at, reading in readings {
        if reading is :text(reads) { reads_as(symbols, brailled[at], reads) }
      }
  }
}

spec fn accounts_for(mismatches: [Mismatch], printed: [Text], readings: [Reading]) -> Bool {
  corrected(readings, mismatches) == printed.map(word => Reading.text(word))
}

// Makes each mismatch's correction, from the last to the first. It's none if they're out of order.
spec fn corrected(readings: [Reading], mismatches: [Mismatch]) -> [Reading]? {
  last = mismatches.last() else return readings
  if not (last.word <= last.braille_end() <= readings.size) { return none }
  start = try corrected(readings[..last.word], mismatches[..mismatches.size - 1])
  start + last.print_words().map(word => Reading.text(word)) + readings[last.braille_end()..]
}

spec fn Mismatch.braille_end(self) -> Int {
  if @problem is :missing_words(_) { @word } else { @word + 1 }
}

spec fn Mismatch.print_words(self) -> [Text] {
  match @problem {
    :unknown_cells(_, _, expected) => if expected is some(print) { [print] } else { [] }
    :different_word(_, _, print) => [print]
    :extra_word(_, _) => []
    :missing_words(words) => words
  }
}

// Guesses which print word each braille word stands for, so that one dropped word doesn't make all
// the rest differ. A poor guess can add mismatches, but can't hide one.
fn propose_partners(printed: [Text], readings: [Reading]) -> List<Size?> {
  var partners = List<Size?>(), replaced = Deque<Size>()
  for change in diff.items(printed.map(word => Reading.text(word)), readings) {
    match change {
      :same(at, _) => {
        replaced.clear()
        partners.push(at)
      }
      :removed(at) => replaced.push_back(at)
      :added(_) => partners.push(replaced.pop_front())
    }
  }

  partners
}

fn list_mismatches(
  printed: [Text],
  brailled: [Sequence],
  readings: [Reading],
  partners: [Size?],
) -> List<Mismatch> {
  require readings.size == brailled.size, partners.size == brailled.size
  claim accounts_for(result, printed, readings)
  claim every at in 0..readings.size {
    if readings[at] is :unknown(_) { reports_unknown(result, at) }
  }

  claim if result.is_empty() {
    readings.size == printed.size
      and every at in 0..printed.size { readings[at] == :text(printed[at]) }
  }

  var found = List<Mismatch>(), next: Size = 0
  for word, reading in readings {
    invariant next <= printed.size and accounts_for(found, printed[..next], readings[..word])

    var expected: Text? = none
    if partners[word] is some(partner) and next <= partner {
      if next < partner {
        found.push(Mismatch { word, problem: :missing_words(printed[next..partner]) })
      }

      // Every print word before the partner has now been matched or reported.
      prove accounts_for(found, printed[..partner], readings[..word])
      expected = printed[partner]
      next = partner + 1
    }

    if problem_with(brailled[word], reading, expected) is some(problem) {
      found.push(Mismatch { word, problem })
    }
  }

  if next < printed.size {
    found.push(Mismatch { word: brailled.size, problem: :missing_words(printed[next..]) })
  }

  found
}

fn problem_with(word: Sequence, reading: Reading, expected: Text?) -> Problem? {
  match (reading, expected) {
    (:unknown(runs), _) => :unknown_cells(word, runs, expected)
    (:text(reads), none) => :extra_word(word, reads)
    (:text(reads), some(print)) => if reads == print {
      none
    } else {
      :different_word(word, reads, print)
    }
  }
}
