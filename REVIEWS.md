# Reviews

## 2027-01-08: an independent review

I read the code and its claims, and ran the built server. These went right:
- A book of 2,000 pages with 200 passages each, a table of 10,000 symbols, and the pages that are hardest to compare. No request took over 0.3 seconds. A page that names 200 such tables is refused for memory, but no real page would.
- 3,000 drawn pages, whose saved findings all turned their braille back into their print.
- Strangers, repeats, a restart, 200 races between an edit and two releases, and data that an older build saved.

There was no screen reader or embosser to try.

### Bugs, worst first
All four have been fixed. Pages that were compared before the first fix keep their old findings. If any are in Malayalam, Marathi or Bengali, change their table (reordering its symbols will do), and recheck the book.

1. **A wrong word passes with no finding, and the right one gets one.** Submit the Malayalam print അവൻ ("he"), with its last letter typed as many keyboards do, U+0D28 U+0D4D U+200D. Braille that reads അവൻ should match, since NOTES.md says that the ways of typing one letter are ignored. Braille that reads അവന് ("to him") should get a finding. The program did the opposite with both, and its finding misquoted the print. Marathi दऱ्या ("valleys") likewise passed as दर्या ("sea"), and the two ways of typing Bengali ৎ didn't match.
2. **A spoken cell or sign runs into the number after it.** The note "Use ⠃ 3 times" should be heard as dots 1 2. The report said "Use braille dots 1 2 3 times", which names another cell. The print "√2" was "symbol number 8730 2", which is 8732 when it's said aloud.
3. **A finding names two letters alike.** With a Cyrillic А or a Greek Α in the print, as scanning can leave, and ⠠⠁ in the braille, the finding should say how they differ, as it does for small letters. It said "the print has capital А, and the braille has capital A". An equation editor's 𝑥 was "the letter 𝑥" against "the letter x".
4. **A refusal has no sentence.** When a coordinator resets their own password or disables their own account, `message` should be a sentence, as README.md says. It was "outranked".

### What the spec didn't settle
I saw each of these happen. The owner has since decided them: 1, 2, 5, 7, 8 and 9 have been mended, and the rest stay as they are. NOTES.md has the rules.
1. **Braille that a reader sent back can go out uncorrected.** In a chapter that was signed off, a reader sent ⠮ back with "Class 1 has not met this". The coordinator added ⠮ to the table and rechecked, the finding and its ruling vanished, and the chapter was released. Should such a passage wait for a reader again?
2. **So can a description that a teacher sent back.** The transcriber sent the same words again as `text`, and they were released with no teacher. Should a teacher have to agree when a diagram is relabelled or removed?
3. **"Every print page" means those that the coordinator listed.** A book that was listed as pages 5 to 6, with the same text sent for both, was released, and its report said "Every print page is in a volume". Should a repeated page, or a blank one, go to a person?
4. **A page can seem to come twice.** A transcriber's own page rule, such as ⠤⠤⠤…⠼⠃, is embossed just like the service's, with no finding if the print has the hyphens too. Only the touch proofreader would notice. Should it be refused?
5. **A cut word can read wrongly.** On a line of 20 cells, a number of 22 digits went on to the next line with no number sign, so its end reads as letters. Any word that's wider than a line is cut with no hyphen. Should the transcriber have to divide it?
6. **A mistake in a chapter's range can't be corrected** once one of its pages is in. Nor can a released page. The only way out is a new book.
7. **One transcriber can overwrite another's page without warning,** and the earlier text is gone. Should a submission name the revision that it replaces?
8. **After a table changes, a page's own report doesn't say that it's out of date.** It said "0 findings" of a cell that had been dropped. The chapter's report says so, and the chapter is held.
9. **A coordinator who leaves can't be shut out,** even by a second coordinator, and can still reset anyone else's password and act as them.
10. **Who counts as a second person.** A ruling stood after its author edited another passage of that page. A teacher approved a description that they had transcribed. One proofreader accepted a chapter that another had sent back, with nothing corrected.
