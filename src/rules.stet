// The rules that tie books, pages and duties together. `State.rules` tests them on every change,
// whichever route made it. The routes refuse first, with a better message. Each part has one topic.
import ./book { Book, Chapter }
import ./clearance
import ./compare { Mismatch }
import ./correction { Correction }
import ./decision { Decision }
import ./page { Page, Passage }
import ./state { State }

part rules/corrections
part rules/decisions
part rules/edits
part rules/releases
part rules/removals
part rules/send_back_proofs
part rules/send_backs
part rules/transcribers

// Whether a change gave the page its text. `was` is none for a new page, which is always an edit,
// even if it's blank, since someone has to answer for its being so. The routes tell an edit by
// themselves, so that the rules can catch their mistakes.
fn is_edit(was: read Page?, page: Page) -> Bool {
  earlier = was else return true
  earlier.transcripts() != page.transcripts()
}

fn chapter_with(state: State, book_id: Str, number: Int) -> Chapter? {
  book = try state.books.get(book_id)
  book.chapters.first_where(chapter => chapter.pages.has(number))
}
