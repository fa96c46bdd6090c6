# Notes

## Open questions
None.

## Rules that must always hold
1. Every print page is accounted for exactly once across the volumes. None is skipped, and none comes twice.
2. A cell sequence that's missing from the tables is always referred to a person.
3. No chapter is released without a touch proofreader other than its transcriber.
4. No chapter is released until a braille reader has accepted each of its findings, and a teacher of the subject has accepted each description of a diagram.
5. What pupils get is what was checked. A decision counts only for the text that the person read, and a released page never changes.
6. Every finding can be read aloud: it's plain sentences, with no braille patterns or symbols for a screen reader to skip.
7. A change of table never lifts a proofreader's send-back. Nor does adding, removing or reordering a page's other, different passages.
8. A page that has lost a diagram is never released until a teacher of the subject has accepted that since the page was last edited.
9. No chapter is released until each of its corrections has been closed, since its page was last edited, by a proofreader who hadn't transcribed that chapter.
10. A correction is never lost, and what was marked never changes.
11. A move of a chapter's start loses no page's text, findings or corrections.
12. A move changes no chapter but that one and the one before it, and together they have the same pages as before.

## Other rules
- Chapters go out in order, so a cleared one waits for those before it. A released chapter is frozen, with no errata or second editions.
- Everyone who has ever changed one of a chapter's pages is its transcriber, and may not proofread it, rule on its findings, or mark or check its corrections. A ruling that they gave before their first edit stands while its passage is unchanged, and a correction that they closed stays so while its page is, unless a move reopens it as below.
- One account is one person. A teacher may approve a description that they transcribed.
- The coordinator answers for the contents, and the touch proofreader for noticing a repeated page, a wrongly blank one or a typed page rule.
- The service knows a diagram, or a blank page, only because the transcriber says so. A diagram's `print` is its description, and is compared with its braille like any text.
- The comparison ignores the amount of white space, invisible characters such as joiners, and the different ways of typing one letter that Unicode recognizes. Capitals and punctuation count. A word that's divided between two lines is two words.
- A joiner counts where it makes another letter: a Malayalam chillu, Bengali khanda ta, or Marathi eyelash ra. That's so for ൻ even before റ. A table needs a symbol for each of those that its books use.
- A symbol can't span words, and has to stand for some print. Where its table doesn't allow it, its cells count as missing. A table that gives the same cells two meanings in one place is refused.
- Only six-dot braille is accepted. Anything else is refused as it's submitted.
- The latest decision about a finding, a description, a removal, a correction or a chapter stands, even if it overrules someone else's. Earlier ones aren't kept.
- Rulings, reviews and touch proofreading may come in any order, but proofreading needs all of the chapter's pages.
- Sending a page again unchanged does nothing, and succeeds whatever `revision` it gives. Any other submission that gives one is refused unless that's the page's revision, which a recheck raises too. One that gives none replaces whatever is there.
- On a changed page, a passage keeps its decisions if it's unchanged and in the same place. Any other takes the sent-back findings of each twin (a passage with the same kind, print, braille and table) that the page had just before, and the first one's if several had a finding. Acceptances and teachers' reviews don't follow a passage. Naming another table for it is an edit, and drops even a send-back. A chapter that was sent back keeps that verdict until a proofreader gives another.
- When a table changes, unreleased pages that use it are held until they're rechecked. That gives each a new revision, and keeps the sign-off, the reviews, and the rulings on findings that remain.
- While a passage is unchanged, a finding that was sent back stays, with its text, ruling and note. If the comparison no longer finds it, it's listed once, after the passage's other findings. Once accepted, it goes at the next comparison that doesn't find it.
- Any edit that leaves a page with fewer diagrams makes it wait for a teacher. So does one that leaves it with fewer diagrams and more text passages that have some one `print`, exactly as sent. Only their acceptance ends the wait. Any edit of the page drops that, but a recheck, a move or an unchanged resend doesn't. Their send-back lasts through edits, unless one removes another diagram. The chapter lists the page as it does one whose description is waiting or was sent back, as `review_due` or `description_sent_back`.
- A correction is marked on a line of the proof, by anyone who could sign the chapter off just then, and belongs to that line's print page. A page's rule or an empty line can be marked, but not a footer or the padding after the last page. A page has up to 200. Its note has up to 2,000 characters, and can't be blank.
- A correction starts `open`. Any edit of its page makes it `to_check`, and leaves its latest decision on show. A recheck or an unchanged resend doesn't. From any state, a check that accepts it makes it `closed`, and one that sends it back makes it `open`. Nothing else closes one. Marking and checking change no revision, sign-off, ruling, review or embossed file.
- A page's report ends with its corrections. A chapter's worklist has each finding that isn't accepted and each correction that isn't closed, by sheet and line, and then in the report's order. It doesn't list what's waiting for a teacher.
- In the worklist, a finding is where its braille word begins. Missing words go with the braille word before them, or else on their passage's first line. A correction is as many lines below its page's rule as when it was marked, or on the page's last line if the page is now too short.
- A move gives both chapters new revisions and undoes their sign-offs, since both proofs change. A chapter that was sent back keeps that verdict.
- Everyone who has changed a page that moves becomes a transcriber of its new chapter, and stays one of its old chapter. A page that an older build first saved counts as changed by all of its chapter's transcribers.
- A move makes a closed correction `to_check` if its page joins a chapter that its closer has transcribed, or its chapter gains a page that they have. That's so even if they closed it before their first edit. Their rulings on findings stand. Pages that move together don't reopen each other's corrections.
- Once a chapter has had a page, only a move changes its range of pages. Nothing can be put before a released chapter. Books, tables and accounts are never deleted.
- A coordinator can disable, enable and reset the password of one who was added earlier, but never a later one or themselves. Those whom an older build added are equals, and can't do that to each other. A coordinator changes their own password as anyone does.
- Each release begins a new volume. A chapter begins on a new sheet, and in a new volume unless all of it fits. One that's longer than a volume is split between print pages, and a single page that's longer is refused.
- Each print page begins with a rule of dots 3 6 and its number, and each passage on a new line. Long lines wrap at a blank. A sheet's last line has the volume's number on the left, and its own on the right. There's no title page.
- A new or edited page is refused if a braille word is wider than the book's line, and the refusal names the first. A page that an older build saved may have one, which is cut with no hyphen. Such a page can be sent again unchanged, but any edit has to divide the word.
- Reports are in English, and quote the book's words in their own script. A sign that has no name here is spoken as its Unicode number, and so is a vowel sign with no letter. A pause follows that number, and a cell's last dot. In a title or a note, punctuation is named only where it stands alone or begins a word. A title with nothing visible is spoken as "Blank".
- Where two words differ, the finding names the first letters that do. It gives a letter's script unless that's Latin, and the Unicode number of a special form, such as an italic or a ligature.
- Print pages are numbered from 1 to 2,000, with no Roman numerals, and a chapter has up to 500. A page has up to 200 passages, 20,000 print characters and 10,000 braille characters. A table has up to 10,000 symbols.
