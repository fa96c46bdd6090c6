# Reviews

## 2027-01-08: an independent review

I read the code and its claims, and ran the built server. These went right:
- A book of 2,000 pages with 200 passages each, a table of 10,000 symbols, and the pages that are hardest to compare. No request took over 0.3 seconds. A page that names 200 such tables is refused for memory, but no real page would.
- 3,000 drawn pages, whose saved findings all turned their braille back into their print.
- Strangers, repeats, a restart, 200 races between an edit and two releases, and data that an older build saved.

There was no screen reader or embosser to try.

### Bugs, worst first
All four have been fixed. Pages that were compared before the first fix keep their old findings. If any are in Malayalam, Marathi or Bengali, change their table (reordering its symbols will do), and recheck the book.

1. **A wrong word passes with no finding, and the right one gets one.** Submit the Malayalam print അവൻ ("he"), with its last letter typed as many keyboards do, U+0D28 U+0D4D U+200D. Braille that reads അവൻ should match, since NOTES.md says that the ways of typing one letter are ignored. Braille that reads അവന് ("to him") should get a finding. The program did the opposite with both, and its finding misquoted the print. Marathi दऱ्या ("valleys") likewise passed as दर्या ("sea"), and the two ways of typing Bengali ৎ didn't match.
2. **A spoken cell or sign runs into the number after it.** The note "Use ⠃ 3 times" should be heard as dots 1 2. The report said "Use braille dots 1 2 3 times", which names another cell. The print "√2" was "symbol number 8730 2", which is 8732 when it's said aloud.
3. **A finding names two letters alike.** With a Cyrillic А or a Greek Α in the print, as scanning can leave, and ⠠⠁ in the braille, the finding should say how they differ, as it does for small letters. It said "the print has capital А, and the braille has capital A". An equation editor's 𝑥 was "the letter 𝑥" against "the letter x".
4. **A refusal has no sentence.** When a coordinator resets their own password or disables their own account, `message` should be a sentence, as README.md says. It was "outranked".

### What the spec didn't settle
I saw each of these happen. The owner has since decided them: 1, 2, 5, 7, 8 and 9 have been mended, and the rest stay as they are. NOTES.md has the rules.
1. **Braille that a reader sent back can go out uncorrected.** In a chapter that was signed off, a reader sent ⠮ back with "Class 1 has not met this". The coordinator added ⠮ to the table and rechecked, the finding and its ruling vanished, and the chapter was released. Should such a passage wait for a reader again?
2. **So can a description that a teacher sent back.** The transcriber sent the same words again as `text`, and they were released with no teacher. Should a teacher have to agree when a diagram is relabelled or removed?
3. **"Every print page" means those that the coordinator listed.** A book that was listed as pages 5 to 6, with the same text sent for both, was released, and its report said "Every print page is in a volume". Should a repeated page, or a blank one, go to a person?
4. **A page can seem to come twice.** A transcriber's own page rule, such as ⠤⠤⠤…⠼⠃, is embossed just like the service's, with no finding if the print has the hyphens too. Only the touch proofreader would notice. Should it be refused?
5. **A cut word can read wrongly.** On a line of 20 cells, a number of 22 digits went on to the next line with no number sign, so its end reads as letters. Any word that's wider than a line is cut with no hyphen. Should the transcriber have to divide it?
6. **A mistake in a chapter's range can't be corrected** once one of its pages is in. Nor can a released page. The only way out is a new book.
7. **One transcriber can overwrite another's page without warning,** and the earlier text is gone. Should a submission name the revision that it replaces?
8. **After a table changes, a page's own report doesn't say that it's out of date.** It said "0 findings" of a cell that had been dropped. The chapter's report says so, and the chapter is held.
9. **A coordinator who leaves can't be shut out,** even by a second coordinator, and can still reset anyone else's password and act as them.
10. **Who counts as a second person.** A ruling stood after its author edited another passage of that page. A teacher approved a description that they had transcribed. One proofreader accepted a chapter that another had sent back, with nothing corrected.

## 2027-01-08: a second review, after corrections and moves

I read the code and its claims, and ran the built server. These went right:
- 36,000 drawn steps on 300 books, with edits, moves, marks, checks, sign-offs and releases. Marks and worklists agreed with the proofs, and no move lost anything. Each released chapter had the proof that was signed off, by someone who had edited none of its pages.
- Four books of 2,000 pages: an ordinary one, one with full pages, one on the wrong table, and one of 1,000 chapters. A recheck took up to 7 seconds, and a move, a proof, a worklist or a release under one. Also the hardest pages to compare, and a page with 200 corrections of 2,000 characters.
- Strangers, repeats, extreme numbers, 269 accounts, three coordinators, a kill and a restart, and 200 races among a move, a mark, a sign-off and a release.
- Data from the build before the first review, with a cut word. It opened, could be marked and moved, and kept its volume byte for byte.
- A second server on the same data is refused. So is a journal that's cut short after a clean stop. One that's cut after a kill opens without its last writes, which is the store's way.
- README.md's limits are as it says. Too large a move got 413, changed nothing, and then worked in four parts. A slow download of a worklist was broken off with an error.

There was no screen reader or embosser to try.

### Bugs
I found nothing serious, and one slight bug.

1. **A correction can have a blank note.** Mark a line with a `note` of just U+200E, a direction mark, or U+00AD, a soft hyphen. It should get 400, as a space or U+200B does, since NOTES.md says that the note can't be blank. It got 201 and held up the chapter, and the worklist said "Correction 1, passage 1, braille word 1: Blank. It is waiting for a transcriber."

### For the owner to decide
I saw each of these happen. README.md or NOTES.md allows them, but they could hurt. The worst come first. The owner has since decided them: 1 and 2 have been mended, and the rest stay as they are.
1. **Adding a passage drops the send-backs below it.** A reader sent ⠮ back with "Class 1 has not met this", and it stayed after ⠮ was added to the table. The transcriber then put a heading above that passage, and left the passage alone. The finding and its note vanished, and after a sign-off the same braille was released. Should an unchanged passage keep its send-backs when its place changes?
2. **A description that a teacher sent back can still go out as text.** One edit relabelled it as `text` and added another diagram, so the count didn't fall. The teacher was asked only about the new one, and both were released. Should relabelling always go to a teacher?
3. **A chapter's send-back doesn't follow its page.** Chapter 2 was sent back with "Page 3 is wrong", and a move then gave page 3 to chapter 1. The note stayed with chapter 2, and chapter 1's report and worklist said nothing of it. Chapter 1 was signed off and released, with page 3 as it was. Should the chapter that gains the page show the note too?
4. **A chapter can go out on its own transcriber's decisions.** Someone who transcribed page 1 accepted a finding on page 3, which then moved into page 1's chapter. That's the open question in NOTES.md. Someone else closed a correction with no edit made, and then edited another page of its chapter. Both chapters were released, though on another person's sign-off.
5. **Whether a move reopens a correction can depend on its size.** In chapters of pages 1 to 2 and 3 to 5, someone closed a correction on page 3, and then edited page 4. Starting chapter 2 on page 5 left it `closed`. Starting it on page 4 and then on page 5 made it `to_check`. NOTES.md can be read either way. Which is meant?
6. **A mistaken move can't be wholly undone.** Page 3 was moved into chapter 1 and straight back. Its transcriber had signed off chapter 1, and now gets 403 `own_work` there for good. A school with few braille readers could be left with nobody to sign. Should a transcriber leave a chapter when all of their pages do?
7. **After an edit, the worklist can point at the wrong line, and doesn't say so.** The line "three" was marked, and a heading was then added to its page. The worklist gave the line, passage and word that now have "two". Only the page's JSON has the marked braille, so a listener could check the wrong line and close it. Should the worklist say that the place is approximate?
8. **An indent that doesn't fit becomes an empty line.** On a line of 20 cells, two blanks and a word of 19 were embossed as an empty line, and then the word with no indent. The proof shows it. Should it be refused, as a word that's too wide is?

## 2027-01-08: a third review, of what the second left out

I read the code, and ran the built server. I looked mostly at rechecks, correcting the contents, teachers' reviews, accounts, refusals and failures. These went right:
- 15,000 drawn steps on 150 books, which mixed edits, moves and releases with new contents, changes of table, rechecks and reviews. Each volume had its pages once and word for word, and never changed. No recheck lost a send-back, and each released chapter had the proof that was signed off.
- 3,000 passages with a known number of wrong, extra or missing words. None passed in silence, and none had more than two findings for each mistake.
- Two rechecks at once, with an edit and a change of table meanwhile, and rechecks that were killed or stopped. Pages that were left out of date stayed held until the next recheck.
- A data file that can't grow, too little memory, 15 kills among four writers, and a data folder behind a link. No page that got 200 was lost, and none that was refused was saved. Copies of the folder that were taken during the writes all opened.
- A book of 1,301 chapters in volumes of one sheet, paging through 460 books, idempotency keys, malformed bodies, a handover, and notes in seven Indian scripts.

There was no screen reader or embosser to try. The second review's blank note hasn't been fixed yet.

### Bugs, worst first
I found nothing that loses data or releases a chapter against the rules, and two slight bugs. The first has since been fixed.

1. **A long recheck fails with 500.** Make a book of 2,000 pages, each with the passage "cat" three times, under three tables of 10,000 symbols. Reorder one table's symbols, and send `POST …/recheck`. It should answer 200 with all 2,000 pages, since the book is within the limits in NOTES.md. After 18 seconds it answered 500 `unsure`, with "this needs more CPU time than a request's limit of 250 ms", and 609 pages were still out of date. The sample tables are enough, too: give each page 2,300 Hindi words, and replace the Hindi table's symbols with the English ones. I saw it nine times, always after 12 to 18 seconds, so a slower machine may meet it with a smaller book. The remaining pages stayed held, and a second recheck finished them, but README.md doesn't say to ask again.
2. **A new table's name is refused as "not found".** Send `PUT /tables/Tamil` with good symbols, or use `hindi_2` or a name in Devanagari. It should save the table, or say what a name may have, since neither README.md nor NOTES.md gives a rule. It answered 404 with "name: it wasn't found", which tells a coordinator who is adding a table only that it isn't there.

### For the owner to decide
I saw each of these happen. README.md or NOTES.md allows them, or doesn't say, but they could hurt. The worst come first. The owner has since decided them: 1 and 4 have been mended, and the rest stay as they are.
1. **A description can be rewritten after its teacher has accepted it as text.** "a leaf has veins" was relabelled from `diagram` to `text`, and the teacher accepted that with "The wording is right". The transcriber then changed it to "a leaf has legs". After a sign-off it was released, and the page's report still gave the teacher's acceptance and note. Rule 5 says that a decision counts only for the text that was read. Should a later edit send the removal back to the teacher?
2. **A teacher can't learn which diagram was removed.** The report says only "A diagram has been removed from this page", and the page's JSON no longer has the description. Should the service keep it until they decide?
3. **A shut-out account's decisions still clear a chapter.** README.md tells a new coordinator to disable any account that nobody recognizes. One such account had accepted a finding and signed off the chapter. After it was disabled, the chapter was still "cleared for release", with no warning, and was released. Should the report say so, or the chapter wait?
4. **A Malayalam chillu before റ is read as another letter.** The name ഹെൻറി ("Henry") was typed with U+0D28 U+0D4D U+200D for its chillu. Braille that reads ഹെൻറി got a finding, and braille that reads ഹെന്റി passed. The code does that on purpose, since some people type ന്റ that way, but NOTES.md says that a chillu's joiner counts, and gives no exception. Should that spelling always go to a reader?
5. **The end of a book is hard to correct.** Once the last chapter has a page, changing its last page gets 409 `chapter_begun`, and a move changes only starts. It can be done if the pages to drop are unsubmitted: add a spare chapter, move its start, and remove it. Nothing tells a coordinator that. Should there be a plain way?
6. **`"revision": null` overwrites a page with no check.** It's taken as giving no revision, so a client's slip can replace another transcriber's work. A review refuses a null `passage` as a slip. Should a submission do the same?
7. **The sample tables misread some numbers.** In English, ⠼⠁⠼⠃ passes as "12" with no finding, though it has a second number sign. In Hindi, the right braille for "1947-48" and "1,000" is reported as reading "1947-णदह" and "1,जजज". README.md says that the samples are unchecked. Should a braille reader go through them before the school relies on them?
8. **A table within the limit can be too large to send.** One of 10,000 Hindi conjuncts was saved when sent as UTF-8. With `\u` escapes, which many JSON libraries write, it was over 1 MiB and got 413. Should that limit be raised, or stated?
