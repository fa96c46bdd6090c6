# Braille textbook checking

This is an HTTP service for a school that makes its own braille textbooks. It compares the braille with the print, sends whatever is doubtful to a person, and lays out the checked chapters as volumes to emboss. A book's first chapters can then reach pupils while the rest are being transcribed. Its reports are plain sentences, for people who listen to them.

Its main rules are proved: no print page is lost or repeated, unknown cells always go to a person, and no chapter goes out without a second person's proofreading. [What's proved, and what isn't](#whats-proved-and-what-isnt) says how far that goes.

## How a chapter is checked

1. A **coordinator** adds the staff and gives them their duties. They also save the school's **symbol tables**, which say what print the braille cells stand for, and list each book's chapters.
2. A **transcriber** submits each print page as a list of **passages**. A passage is a paragraph, a heading or the description of a diagram, in both print and braille. Submitting a new or changed page is an **edit**.
3. The service reads the braille back through the tables. Each mismatch is a **finding**: a different word, an extra one, missing words, or cells that aren't in the table.
4. A **proofreader**, who reads braille by touch, gives a **ruling** on each finding. They accept the braille as it is, or send it back to be mended. Reports call them a braille reader or a touch proofreader.
5. A **teacher** of the book's subject gives a **review** of each diagram's description, and of any removal of a diagram. They too accept it or send it back.
6. A proofreader reads the chapter's **proof**, which is a trial copy of it. They may mark a **correction** on any line, which is a note of something to mend. It stays in the chapter's way until a proofreader checks it and closes it.
7. A proofreader accepts the whole chapter, which is its **sign-off**, or sends it back. Any later edit undoes a sign-off.
8. The chapter is **cleared** once it's signed off, all of those rulings and reviews are acceptances, and its corrections are closed. The coordinator can then **release** it. Chapters go out in order, and a released one is frozen, with no errata or second editions.

Everyone who has ever edited one of a chapter's pages is a transcriber of that chapter. They can't rule on its findings, mark or check its corrections, or proofread it.

Each page and each chapter has a **revision**, which is a number that rises when its text changes. Every decision names the revision that the person read, and gets 409 `changed` if that's out of date.

## Running it

Build the server and start it, from the top of the project:

```sh
stet build
COORDINATOR_NAME=meera COORDINATOR_PASSWORD='a long password' tmp/main
```

That makes the first coordinator's account. The server listens on `HOST` and `PORT` (127.0.0.1:8080), and saves its data in the folder `DATA` (data/).

To check a change to the code, run `stet prove --thorough`, and then `stet test --thorough --scripts`. AGENTS.md says how the code is arranged.

## An example

These steps take a chapter of one page from transcription to the embosser. Leave a new server running, and paste them in order into a second shell, also at the top of the project. They need curl 7.82 or later.

**1. Define three helpers.** `field` picks a value out of a reply, `log_in` gets a person's token, and `as` sends a request with it.

```sh
url=127.0.0.1:8080
field() { sed -E "s/.*\"$1\":\"([^\"]*)\".*/\1/"; }
log_in() { curl -s $url/login -d "name=$1" -d 'password=a long password' | field token; }
as() { token=$1 route=$2; shift 2; curl -s -w '\n' -H "Authorization: Bearer $token" "$url$route" "$@"; }
```

**2. Set up the school.** Meera, the coordinator, adds Tara as a transcriber and Pranav as a proofreader. She saves the sample Hindi table, and plans a book of two chapters, whose path is kept in `book`.

```sh
meera=$(log_in meera)
as $meera /people --json '{"name":"tara","password":"a long password","duties":{"transcribes":true}}'
as $meera /people --json '{"name":"pranav","password":"a long password","duties":{"proofreads":true}}'
as $meera /tables/hindi -X PUT --json @tables/hindi.json
book=/books/$(as $meera /books --json '{"title":"हमारा भारत","subject":"Geography","table":"hindi",
  "chapters":[{"title":"देश","pages":{"first":1,"last":1}},
              {"title":"नदियाँ","pages":{"first":2,"last":20}}]}' | field id)
```

That prints the two people and the table. Their ids differ each time, and are left out here.

```text
{"id":"…","name":"tara","is_active":true,"duties":{"transcribes":true,"proofreads":false,"teaches":[]}}
{"id":"…","name":"pranav","is_active":true,"duties":{"transcribes":false,"proofreads":true,"teaches":[]}}
{"name":"hindi","version":1,"symbol_count":130}
```

**3. Submit the page.** Tara sends page 1, and the reply is the page as JSON, which is discarded here. Pranav asks for the page's report.

```sh
tara=$(log_in tara) pranav=$(log_in pranav)
as $tara $book/pages/1 -X PUT --json '{"passages":[{"kind":"text","print":"१ भारत","braille":"⠼⠁ ⠘⠜⠗⠞"}]}' > /dev/null
as $pranav $book/pages/1/report
```

```text
Print page 1, revision 1. It has 1 finding.
Passage 1, finding 1. Braille word 1 reads: 1. The print has: १. At character 1, the print has the devanagari digit १, and the braille has the digit 1. The cells are dots 3 4 5 6, then dot 1. It is waiting for a braille reader.
```

There's a finding, though Tara made no mistake. Braille writes both १ and 1 as ⠼⠁, and a table can give those cells only one meaning, which in the sample is 1. The service doesn't guess that a difference is harmless, so it asks a person.

**4. Check the chapter.** Pranav knows that the braille is right, so he accepts the finding. He then reads the proof, and signs the chapter off. The ruling names the page's revision and the sign-off names the chapter's, which are both 1.

```sh
as $pranav $book/pages/1/rulings --json '{"revision":1,"passage":1,"finding":1,"verdict":"accept"}'
as $pranav $book/chapters/1/proof
as $pranav $book/chapters/1/proofreading --json '{"revision":1,"verdict":"accept"}'
```

The two decisions get empty replies. The proof is a BRF file, which has one ASCII character for each cell, so `#A` is ⠼⠁. It has a rule that ends in the print page's number, then the text, and the sheet's number at the foot. The `…` stands for 22 empty lines.

```text
--------------------------------------#A
#A ^>RT
…
                                      #A
```

**5. Release it.** Meera releases chapter 1, and the reply is the book as JSON, which is discarded here. She fetches the first volume, and the book's report.

```sh
as $meera $book/releases --json '{"through_chapter":1}' > /dev/null
as $meera $book/volumes/1
as $meera $book/report
```

The volume is the file to give the embosser. It's like the proof, with the volume's number on the left of the footer. The report accounts for every print page.

```text
--------------------------------------#A
#A ^>RT
…
#A                                    #A

हमारा भारत.
Chapter 1, print page 1: देश. It has been released.
Chapter 2, print pages 2 to 20: नदियाँ. It has not been cleared.
Volume 1 has print page 1, on 1 sheet.
Not yet in a volume: print pages 2 to 20.
```

## Handing over to a new coordinator

1. Restart the server with the new coordinator's `COORDINATOR_NAME` and `COORDINATOR_PASSWORD`. The name has to be one that no account has, or nobody is added.
2. The new coordinator logs in, finds the earlier one's `id` in `GET /people`, and sends `{"is_active":false}` to `PUT /people/:id/access`. That ends their sessions, and a restart with their name doesn't bring them back.
3. The earlier coordinator may know passwords that they gave out. Reset those, and disable any account that nobody recognizes.
4. A disabled account's decisions still count, and no report warns of them. If you don't trust an account, look for its `id` as the `by` of a decision in the unreleased chapters and pages, and have someone else decide those again.

A coordinator can disable, enable and reset the password of an earlier coordinator. For a later one, or for themselves, they get 403 `outranked`.

## Routes

Everyone who's signed in may use every GET. `…` stands for `/books/:id`. A refusal has a code in `error`, and a sentence in `message`.

| Route | Who | Body, or reply |
|-|-|-|
| `POST /login`, `/logout`, `/password` | anyone with an account | `name` and `password` get a bearer token. To change a password, send `old_password` and `new_password` |
| `POST /people` | coordinator | `name`, `password`, `duties` |
| `PUT /people/:id/duties` | coordinator | `transcribes`, `proofreads`, and `teaches`, a list of subjects |
| `PUT /people/:id/access`, `/people/:id/password` | coordinator | `is_active`, or `password` |
| `PUT /tables/:name` | coordinator | `symbols`, as below |
| `POST /books` | coordinator | `title`, `subject`, `table`, `chapters`, and optionally a `format` of `cells_per_line` (40), `lines_per_sheet` (25) and `sheets_per_volume` (80) |
| `PUT …/chapters` | coordinator | `chapters`, to correct the contents |
| `PUT …/chapters/:number/start` | coordinator | `page`, the print page on which the chapter is to begin, as below |
| `PUT …/pages/:number` | transcriber | `passages`, each with a `kind` of `text` or `diagram`, `print`, Unicode `braille`, and optionally its own `table`. A blank page has none. The body may also have a `revision`, as below |
| `POST …/pages/:number/rulings` | proofreader | the page's `revision`, `passage`, `finding`, `verdict` |
| `POST …/pages/:number/reviews` | subject teacher | the page's `revision`, `passage`, `verdict`. Leave out `passage` to decide on the removal of a diagram |
| `POST …/chapters/:number/proofreading` | proofreader | the chapter's `revision`, `verdict` |
| `POST …/chapters/:number/corrections` | proofreader | the chapter's `revision`, the proof's `sheet` and `line`, each counted from 1, and a `note` |
| `POST …/pages/:number/checks` | proofreader | the page's `revision`, `correction`, `verdict` |
| `POST …/recheck` | coordinator | Compares the unreleased pages again, after a table has changed, and lists them in `pages`. A large book can take minutes, and other requests are answered meanwhile |
| `POST …/releases` | coordinator | `through_chapter` |
| `GET /people`, `/tables`, `/tables/:name`, `/books`, `…`, `…/chapters/:number`, `…/pages/:number` | | JSON. `/books` takes `limit`, and its reply's `next` as `from` |
| `GET …/report`, `…/chapters/:number/report`, `…/pages/:number/report` | | Plain text to listen to. A page's has its findings and then its corrections, and says on its second line if it needs a recheck |
| `GET …/chapters/:number/worklist` | | Plain text, with each finding that isn't accepted and each correction that isn't closed, by sheet and line of the current proof. A download that takes over two minutes is broken off |
| `GET …/chapters/:number/proof`, `…/volumes/:number` | | A BRF file, or braille patterns with `?encoding=unicode`. A proof's revision is in its `chapter-revision` header |

A `verdict` is `accept` or `send_back`, and may come with a `note`. A chapter's JSON lists its `obstacles`, each with a `page` and a `holdup`, which says what that page is waiting for.

## Editing a page

To avoid overwriting someone else's work, give the `revision` that a submission replaces, or 0 for a new page. An edit then gets 409 `changed` if the page is at another. One that gives none replaces whatever is there, and a null `revision` counts as none.

A page with a braille word that's wider than the book's line gets 400 `word_too_long`, which names the first such word. An indent that leaves no room for its word isn't refused. It becomes an empty line, and the word begins the next.

An edit removes a diagram if it leaves the page with fewer, or relabels one, so that fewer diagrams and more text passages have exactly its `print`. Relabelling and rewording a description in the same edit isn't noticed, unless the count of diagrams falls.

After a removal, the page waits until a teacher accepts that. The removed description isn't kept for them to read. The page's JSON has `diagram_removed` as true, and their decision in `removal_review`. Its chapter has the holdup `review_due` or `description_sent_back`, as for a description. Any later edit drops an acceptance, so the page waits again, but a send-back lasts through edits, unless one removes another diagram. For any other page, a review with no `passage` gets 409 `no_removal`.

## Corrections

Anyone who could sign a chapter off just then may mark a correction on a line of its proof, even a page's rule or an empty line. A footer, the padding after the last page, or a place beyond the proof gets 400 `no_such_line`, and a page's 201st gets 409 `too_many_corrections`.

The line's print page lists its `corrections`. Each has its `page`, `number`, `note`, `by`, `state` and any latest `decision`. It also has the line as it was marked: its `braille`, its `passage`, and the number of the first braille `word` on it. An empty line has no `word`, and a page's rule has no `passage` either.

| `state` | After | The chapter's holdup |
|-|-|-|
| `open` | marking, or a check with `send_back` | `correction_open` |
| `to_check` | any edit of its page, even if it was closed, or a move as below | `correction_to_check` |
| `closed` | a check with `accept` | none |

A correction may be checked in any state. Marking and checking change no revision, and leave the sign-off in place.

There are three limits to keep in mind:
- **After an edit, a correction's place is approximate.** The worklist keeps it as many lines below its page's rule as when it was marked, or on the page's last line if the page is now too short. It doesn't follow the words, so look for its `braille` nearby.
- **`to_check` doesn't mean that the line was touched,** only that something on its page was.
- **A note can be silent.** A blank one is refused, but one of only U+200E (a direction mark) or U+00AD (a soft hyphen) is taken, and spoken as "Blank".

## Moving the start of a chapter

`PUT …/chapters` can't change the range of a chapter that has been begun, which is one that has ever had a submitted page. To mend contents that were a page or two out, send `{"page":4}` to `PUT …/chapters/2/start`. Chapter 2 then begins on page 4, chapter 1 ends on page 3, and the reply is the book. It works in either direction, whether or not the pages have been submitted.

Nothing has to be sent again. A page keeps its number, text and revision, and takes its findings, rulings, reviews and corrections with it. Proofs, reports, worklists and later releases follow the new ranges. Some checking has to be done again:
- **Both chapters get new revisions, and need new sign-offs,** since both proofs have changed. One that was sent back keeps that verdict and its note. The note doesn't follow a page that moves, even if it's about that page.
- **Whoever has changed a page that moves becomes a transcriber of its new chapter too,** so someone else has to proofread it. They stay a transcriber of its old chapter.
- **A closed correction becomes `to_check`** if its page joins a chapter that its closer has transcribed, or its chapter gains a page that they have. This is called reopening it, and its latest `decision` stays. It happens even if they closed it before their first edit, but pages that move together don't reopen each other's corrections.

These refusals come in this order, and change nothing:
1. 404 if the book has no such chapter.
2. 409 `released` if that chapter, or the one before it, has been released.
3. 400 `bad_contents` for chapter 1, or if either chapter would be left with no pages or with more than 500.

Otherwise, naming the page on which the chapter already begins succeeds, and changes nothing.

A move is saved all at once. One that would make corrections `to_check` on too many huge pages, such as 150 with 5,000 findings each, gets 413 or 422 and changes nothing. Move fewer pages at a time, or first have a proofreader who transcribed neither chapter check those corrections.

A move changes only where a chapter starts. To change the end of a last chapter that has been begun, go by way of a spare chapter. These steps take a book's only chapter from pages 1 to 4 to pages 1 to 6:
1. Send `PUT …/chapters` with pages 1 to 4, and a spare chapter of pages 5 to 7.
2. Send `{"page":7}` to `PUT …/chapters/2/start`.
3. Send `PUT …/chapters` with just pages 1 to 6.

The same steps can shorten a chapter, if the pages to drop haven't been submitted.

## Symbol tables

A symbol has its `braille` cells and the `print` that they stand for. It may have a `kind`, and may apply only `after` certain kinds, where `start` is the start of a word. The longest match wins, and then the one that names the previous kind.

    {"braille": "⠍", "print": "म", "kind": "consonant"}
    {"braille": "⠜", "print": "आ"}
    {"braille": "⠜", "print": "ा", "after": ["consonant"]}

List a capital or number sign together with the cell that follows it. tables/ has samples for uncontracted English and for Hindi. They're incomplete, and no braille reader has checked them. The English one passes ⠼⠁⠼⠃ as "12", though it has a second number sign. The Hindi one misreads the right braille for "1947-48" and "1,000", as "1947-णदह" and "1,जजज".

A table's name has 1 to 64 small letters (a to z), digits and hyphens, and any other name gets 404. Its body is at most 1 MiB, and a larger one gets 413. A large table can exceed that if it's written with `\u` escapes, so send it as plain UTF-8.

In Malayalam, U+0D28 U+0D4D U+200D always counts as the chillu ൻ, even before റ. Some people type ന്റ that way, and their print is then read as ൻറ, so the right braille gets a finding and braille that reads ൻറ doesn't. They have to leave out the U+200D.

## What's proved, and what isn't

What's proved holds for every input, and what's tested holds for the inputs that were tried. In short, it's proved that each released page is in exactly one volume, and that every word with unknown cells gets a finding. It's also proved that a chapter goes out only when its findings and descriptions have been accepted, its corrections are closed, and an account that never edited it has signed it off. Signing in, reading requests, splitting print into words and the wording of reports are only tested. Nothing has been tried with an embosser or a screen reader.

The numbers below are those of the rules in NOTES.md.

### 1. Every page comes once
It's proved that each chapter begins on the page after the one before it ends. Each page of a released chapter is in exactly one volume, and no other page is in any. A volume's file has each page's heading and then all of its dotted cells, in order, wrapped to fit the line. It has as many sheets as the book lists, and no more than `sheets_per_volume`. No edit leaves a page with a braille word that's wider than the line.

Only tests show that wrapping keeps a word whole if it fits on a line, and that headings and footers have the right cells and width.

Nothing checks that the contents list every page of the print book, or that each page was sent under its own number.

### 2. Unknown cells go to a person
It's proved that every dotted cell is in a braille word. A word is known exactly when its table reads all of it, as described under Symbol tables. Each unknown word on a stored page has a finding that says so. After a table changes, that's true again once the page is rechecked, and it can't be released until then.

Only tests show that a table is refused if its symbols clash, and that a finding names the right cells.

### 3. A second person proofreads
It's proved that each released chapter was signed off from an account that never edited it. Only a transcriber edits a page. An edit records them for good, and undoes the sign-off. Whoever has changed a page is a transcriber of the chapter that has it now, however it has moved. Only a proofreader signs, in their own name, and only a coordinator gives out duties.

Nothing checks that two accounts are two people. The service takes each account for one person.

### 4. Everything is accepted first
It's proved that a chapter is released only if it's signed off, its pages were compared through the current tables, and every finding and description that it then has was accepted. Only a proofreader rules on a finding, and not while they're a transcriber of its chapter. Only a teacher of the subject reviews a description. Each does so in their own name. The comparison reports every different, extra or missing word.

Only tests cover how print is split into words, and which ways of typing a letter count as the same. A mistake there could hide a wrong word. It's also only tested that a page is saved with all of its findings (rule 2 covers unknown cells), that matching braille gets none, and that a teacher's subjects are rightly matched with the book's.

Nothing checks that an edit corrects what was sent back. Any edit to a passage drops its decisions, even a send-back. The chapter then has to be signed off again.

### 5. Pupils get what was checked
It's proved that a passage that changes loses its decisions, and that a ruling never moves to a different finding. Only a send-back follows a passage to another place, or to a **twin**, which is a passage with the same kind, print, braille and table. Changing a page's text gives the page and its chapter new revisions, and new findings give the page one. A move gives both of its chapters new revisions, and undoes their sign-offs. A released page never changes, and nor does anything else that its volume is laid out from.

Only tests show that the routes refuse a decision about an old revision, or a submission that names one. The functions that record a decision are proved to, but a new route could go round those. Tests also check all 64 cells against Braille ASCII, as glibc has it.

### 6. Findings are speakable
None of this rule is proved. Tests show that findings and reports have only letters, digits and pauses, that a pause follows a cell's dots, and that no two characters are named alike. They use random titles, notes, print and braille, and every character in Unicode.

### 7. A send-back outlasts a change of table or of place
It's proved that while a passage is unchanged and in its place, a finding that was sent back stays until a proofreader rules on it again. Any other passage of an edited page has each send-back of the twins that the page had just before. So if a passage changes place, and the page has as many twins of it as before, one of them has the send-back. By rule 4, it holds the chapter until a proofreader accepts it.

Only tests show that such a finding is listed just once, in the right order, and with the first twin's note if several had it.

Nothing keeps a passage's send-backs if it goes to another page, or is taken out and put back by a later edit.

### 8. A lost diagram goes to a teacher
It's proved that an edit that lowers a page's count of diagrams, or relabels one as text with the same print, marks the page, and drops any earlier decision about a removal. The mark stays, and the page is released only once a teacher of the subject has accepted the removal, in their own name. No edit leaves such an acceptance in place.

Only tests cover the counting of a page's diagrams and text passages, and what the reports say.

Nothing notices a diagram that was never submitted as one. An edit that deletes a diagram, or both relabels and rewords it, doesn't start the wait if it also adds another, though the new description needs its own review.

### 9. Corrections are closed first
It's proved that every correction on a released page is closed. Only a proofreader closes one, in their own name, and not while they're a transcriber of its chapter. Any edit of its page reopens it, so that it has to be checked again. So does a move that brings its page together with its closer's work from the other chapter.

Only tests cover which of the two holdups a correction has, and what the reports and the worklist say.

Nothing checks that the braille was corrected. A proofreader can close a correction with no edit made.

### 10. A correction is never lost
It's proved that a stored correction keeps its page and its number. Its note, who marked it and the marked line never change.

Only tests show that it has the line that its `sheet` and `line` named, with the right passage and word, and that the worklist gives the right places. They compare those with every line of randomly drawn proofs.

### 11. A move loses nothing
It's proved that after a move, every page is still stored and is just as it was, except that a correction's state may have become `to_check`.

Only tests show that proofs, reports and worklists then have a page in its new chapter.

### 12. A move changes only its two chapters
It's proved that the chapter begins on the page that was named. Together, it and the one before it have the same pages as they did. Every chapter keeps its number and title, and the book's other chapters don't change at all. Apart from the server's own limits, a move is refused exactly when one of the three reasons under Moving the start of a chapter applies.

Only tests show which refusal it gets, and that naming the chapter's own first page changes nothing.

### For every rule
- Signing in, reading a request and sending its reply are only tested. So it isn't proved that the text, `kind` or `verdict` that's saved is the one that was sent, that it goes to the chapter, page, finding or correction that was named, or that a reply has the file that was asked for.
- It's only tested that fair requests succeed, against a plain model of the whole workflow. Tests also cover who may call each route, which coordinator may manage which, races, crashes, a book of the largest size, and rechecking one while others work.
- A ruling stands, and a correction stays closed, if the person who decided it goes on to edit another page of the chapter. A ruling also stands if they edit another passage of its page, or a move makes them a transcriber of its chapter. Someone else still has to sign the chapter off.
- What's proved of stored data holds for every route, including any that's added later. Moves are the exception. Rules 11 and 12, and a move's new revisions and reopened corrections, are proved of the function that makes a move, which a new route could go round.
- The proofs trust the store to give back what it was given, and say nothing of a request that panics.

## Data from an older build

This build opens what an older one saved. An older build can't open what this one saves, so take a backup before upgrading. The old data isn't checked again, which has these effects:
- **A page keeps the older build's findings** until it's edited, or rechecked after its table changes. Malayalam, Marathi and Bengali pages need that, since older builds misread some letters that are typed with a joiner. Reorder the table's symbols, and recheck the book.
- **A page may have a word that's wider than a line.** It's cut, with no hyphen and no finding. The page can be sent again unchanged, but any edit has to divide the word.
- **A removal may not wait for a teacher.** A diagram isn't noticed if it was removed under a build that didn't watch for that. An acceptance that an older build kept through an edit stands until the next edit.
- **A page may not know who changed it.** One that an older build first saved brings all of its chapter's transcribers with it in a move. That's only tested.
- **Coordinators whom an older build added are equals,** and can't manage each other's accounts. Add a new one to shut any of them out.
