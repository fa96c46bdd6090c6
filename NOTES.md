# Notes

## Open questions
None.

## Rules that must always hold
1. Every print page is accounted for exactly once across the volumes. None is skipped, and none comes twice.
2. A cell sequence that's missing from the tables is always referred to a person.
3. No chapter is released without a touch proofreader other than its transcriber.
4. No chapter is released until a braille reader has accepted each of its findings, and a teacher of the subject has accepted each description of a diagram.
5. What pupils get is what was checked. A decision counts only for the text that the person read, and a released page never changes.
6. Every finding can be read aloud: it's plain sentences, with no braille patterns or symbols for a screen reader to skip.
7. A change of table never lifts a proofreader's send-back. Nor does adding, removing or reordering a page's other, different passages.
8. A page that has lost a diagram is never released until a teacher of the subject has accepted that since the page was last edited.
9. No chapter is released until each of its corrections has been closed, since its page was last edited, by a proofreader who hadn't transcribed that chapter.
10. A correction is never lost, and what was marked never changes.
11. A move of a chapter's start loses no page's text, findings or corrections.
12. A move changes no chapter but that one and the one before it, and together they have the same pages as before.

## Other rules
- The service knows a diagram, or a blank page, only because the transcriber says so. The coordinator answers for the contents, and the touch proofreader for noticing a repeated page, a wrongly blank one or a typed page rule.
- The comparison ignores the amount of white space, invisible characters such as joiners, and the different ways of typing one letter that Unicode recognizes. Capitals and punctuation count. So does a joiner that makes another letter: a Malayalam chillu, Bengali khanda ta or Marathi eyelash ra, each of which needs its own symbol. A word that's divided between two lines is two words.
- A symbol can't span words, and has to stand for some print. Where its table doesn't allow it, its cells count as missing. A table that gives the same cells two meanings in one place is refused.
- Rulings, reviews and touch proofreading may come in any order, but proofreading needs all of the chapter's pages. A teacher may approve a description that they transcribed.
- The latest decision about a finding, a description, a removal, a correction or a chapter stands, even if it overrules someone else's. Earlier ones aren't kept. A chapter that was sent back keeps that verdict through edits.
- Sending a page again unchanged does nothing, and succeeds whatever `revision` it gives. On a changed page, a passage keeps its decisions if it's unchanged and in the same place. Naming another table for it is a change.
- A recheck isn't an edit. It gives each page that it compares a new revision, and keeps the sign-off, the reviews, the corrections, and the rulings on findings that remain.
- A finding that was sent back, and that the comparison no longer finds, keeps its text, ruling and note, and is listed after its passage's other findings. Once accepted, it goes at the next comparison that doesn't find it.
- In the worklist, a finding is where its braille word begins. Missing words go with the braille word before them, or else on their passage's first line. Items on one line are in the order of their page's report. What's waiting for a teacher isn't listed.
- New contents can put nothing before a released chapter. Books, tables and accounts are never deleted.
- Each release begins a new volume. A chapter begins on a new sheet, and in a new volume unless all of it fits. One that's longer than a volume is split between print pages, and a single page that's longer is refused.
- Each print page begins with a rule of dots 3 6 and its number, and each passage on a new line. Long lines wrap at a blank. A sheet's last line has the volume's number on the left, and its own on the right. There's no title page.
- Reports are in English, and quote the book's words in their own script. A sign that has no name here is spoken as its Unicode number, and so is a vowel sign with no letter. A pause follows that number, and a cell's last dot. In a title or a note, punctuation is named only where it stands alone or begins a word. A title with nothing visible is spoken as "Blank".
- Where two words differ, the finding names the first letters that do. It gives a letter's script unless that's Latin, and the Unicode number of a special form, such as an italic or a ligature.
- Print pages are numbered from 1 to 2,000, with no Roman numerals, and a chapter has up to 500. A page has up to 200 passages, 20,000 print characters and 10,000 braille characters, and is refused unless its braille is six-dot. A note has up to 2,000 characters, and a table up to 10,000 symbols.
