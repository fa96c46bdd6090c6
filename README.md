# Braille textbook checking

An HTTP service for a school that makes its own braille textbooks. Transcribers submit each print page with its braille, and the service reads the cells back through the school's symbol tables and lists the mismatches. A braille reader rules on those and proofreads the chapter by touch, marking any corrections, and a subject teacher reviews the descriptions of diagrams. Cleared chapters are released as volumes to emboss, so the first can reach pupils while the rest are being transcribed.

## Running it

    stet build
    COORDINATOR_NAME=meera COORDINATOR_PASSWORD='a long password' tmp/main

That makes the first coordinator's account. The server listens on `HOST` and `PORT` (127.0.0.1:8080), and saves its data in the folder `DATA` (data/).

This takes a first chapter from transcription to the embosser:

```sh
url=127.0.0.1:8080
field() { sed -E "s/.*\"$1\":\"([^\"]*)\".*/\1/"; }
log_in() { curl -s $url/login -d "name=$1" -d 'password=a long password' | field token; }
as() { token=$1 route=$2; shift 2; curl -s -H "Authorization: Bearer $token" "$url$route" "$@"; }

meera=$(log_in meera)
as $meera /people --json '{"name":"tara","password":"a long password","duties":{"transcribes":true}}'
as $meera /people --json '{"name":"pranav","password":"a long password","duties":{"proofreads":true}}'
as $meera /tables/hindi -X PUT --json @tables/hindi.json
book=/books/$(as $meera /books --json '{"title":"हमारा भारत","subject":"Geography","table":"hindi",
  "chapters":[{"title":"देश","pages":{"first":1,"last":1}},
              {"title":"नदियाँ","pages":{"first":2,"last":20}}]}' | field id)

tara=$(log_in tara) pranav=$(log_in pranav)
as $tara $book/pages/1 -X PUT --json '{"passages":[{"kind":"text","print":"१ भारत","braille":"⠼⠁ ⠘⠜⠗⠞"}]}'
as $pranav $book/pages/1/report
as $pranav $book/pages/1/rulings --json '{"revision":1,"passage":1,"finding":1,"verdict":"accept"}'
as $pranav $book/chapters/1/proof
as $pranav $book/chapters/1/proofreading --json '{"revision":1,"verdict":"accept"}'

as $meera $book/releases --json '{"through_chapter":1}'
as $meera $book/volumes/1
as $meera $book/report
```

## Handing over to a new coordinator

1. Restart the server with the new coordinator's `COORDINATOR_NAME` and `COORDINATOR_PASSWORD`. The name has to be one that no account has, or nobody is added.
2. The new coordinator logs in, finds the earlier one's `id` in `GET /people`, and sends `{"is_active":false}` to `PUT /people/:id/access`. That ends their sessions, and a restart with their name doesn't bring them back.
3. The earlier coordinator may know passwords that they gave out. Reset those, and disable any account that nobody recognizes.
4. A disabled account's decisions still count, and no report warns of them. If you don't trust an account, look for its `id` as the `by` of a decision in the unreleased chapters and pages, and have someone else decide those again.

A coordinator can disable, enable and reset the password of an earlier coordinator. For a later one, or for themselves, they get 403 `outranked`. Coordinators whom an older build added are equals, so add a new one to shut any of them out.

## Routes

Everyone who's signed in may use every GET. `…` stands for `/books/:id`. A refusal has a code in `error`, and a sentence in `message`.

| Route | Who | Body, or reply |
|-|-|-|
| `POST /login`, `/logout`, `/password` | anyone with an account | `name` and `password` get a bearer token. To change a password, send `old_password` and `new_password` |
| `POST /people` | coordinator | `name`, `password`, `duties` |
| `PUT /people/:id/duties` | coordinator | `transcribes`, `proofreads`, and `teaches`, a list of subjects |
| `PUT /people/:id/access`, `/people/:id/password` | coordinator | `is_active`, or `password` |
| `PUT /tables/:name` | coordinator | `symbols`, as below |
| `POST /books` | coordinator | `title`, `subject`, `table`, `chapters`, and optionally a `format` of `cells_per_line` (40), `lines_per_sheet` (25) and `sheets_per_volume` (80) |
| `PUT …/chapters` | coordinator | `chapters`, to correct the contents |
| `PUT …/chapters/:number/start` | coordinator | `page`, the print page on which the chapter is to begin, as below |
| `PUT …/pages/:number` | transcriber | `passages`, each with a `kind` of `text` or `diagram`, `print`, Unicode `braille`, and optionally its own `table`. A blank page has none. A braille word that's wider than the book's line gets 400 `word_too_long`. Give the `revision` that it replaces, or 0 for a new page, to get 409 `changed` if the page is at another. A null `revision` counts as none |
| `POST …/pages/:number/rulings` | proofreader | the page's `revision`, `passage`, `finding`, `verdict` |
| `POST …/pages/:number/reviews` | subject teacher | the page's `revision`, `passage`, `verdict`. Leave out `passage` to decide on the removal of a diagram |
| `POST …/chapters/:number/proofreading` | proofreader | the chapter's `revision`, `verdict` |
| `POST …/chapters/:number/corrections` | proofreader | the chapter's `revision`, the proof's `sheet` and `line`, each counted from 1, and a `note` |
| `POST …/pages/:number/checks` | proofreader | the page's `revision`, `correction`, `verdict` |
| `POST …/recheck` | coordinator | Compares the unreleased pages again, after a table has changed, and lists them in `pages`. A large book can take minutes, and other requests are answered meanwhile |
| `POST …/releases` | coordinator | `through_chapter` |
| `GET /people`, `/tables`, `/tables/:name`, `/books`, `…`, `…/chapters/:number`, `…/pages/:number` | | JSON. `/books` takes `limit`, and its reply's `next` as `from` |
| `GET …/report`, `…/chapters/:number/report`, `…/pages/:number/report` | | Plain text to listen to. A page's has its findings and then its corrections, and says on its second line if it needs a recheck |
| `GET …/chapters/:number/worklist` | | Plain text, with each finding that isn't accepted and each correction that isn't closed, by sheet and line of the current proof. A download that takes over two minutes is broken off |
| `GET …/chapters/:number/proof`, `…/volumes/:number` | | A BRF file, or braille patterns with `?encoding=unicode`. A proof's revision is in its `chapter-revision` header |

An indent that leaves no room for its word becomes an empty line, and the word begins the next.

A `verdict` is `accept` or `send_back`, and may come with a `note`.

An edit removes a diagram if it leaves the page with fewer, or relabels one, so that fewer diagrams and more text passages have exactly its `print`. Relabelling and rewording a description in the same edit isn't noticed, unless the count of diagrams falls. After a removal, the page's JSON has `diagram_removed` as true, and any teacher's decision in `removal_review`. The removed description isn't kept for the teacher to read. Any later edit drops an acceptance, so the page waits again. For any other page, a review with no `passage` gets 409 `no_removal`.

## Corrections

A touch proofreader marks a correction on a line of the chapter's proof. A footer, the padding after the last page, or a place beyond the proof gets 400 `no_such_line`, and a page's 201st gets 409 `too_many_corrections`.

The line's print page lists its `corrections`. Each has its `page`, `number`, `note`, `by`, `state` and any latest `decision`. It also has the line as it was marked: its `braille`, its `passage`, and the number of the first braille `word` on it. An empty line has no `word`, and a page's rule has no `passage` either.

| `state` | After | The chapter's holdup |
|-|-|-|
| `open` | marking, or a check with `send_back` | `correction_open` |
| `to_check` | any edit of its page, even if it was closed, or a move as below | `correction_to_check` |
| `closed` | a check with `accept` | none |

There are three limits to keep in mind:
- **After an edit, a correction's place is approximate.** The worklist keeps it as many lines below its page's rule as when it was marked, or on the page's last line if the page is now too short. It doesn't follow the words, so look for its `braille` nearby.
- **`to_check` doesn't mean that the line was touched,** only that something on its page was.
- **A note can be silent.** A blank one is refused, but one of only U+200E (a direction mark) or U+00AD (a soft hyphen) is taken, and spoken as "Blank".

## Moving the start of a chapter

`PUT …/chapters` can't change the range of a chapter that has been begun. To mend contents that were a page or two out, send `{"page":4}` to `PUT …/chapters/2/start`. Chapter 2 then begins on page 4, chapter 1 ends on page 3, and the reply is the book. It works in either direction, whether or not the pages have been submitted.

Nothing has to be sent again. A page keeps its number, text and revision, and takes its findings, rulings, reviews and corrections with it. Proofs, reports, worklists and later releases follow the new ranges. Some checking has to be done again:
- **Both chapters get new revisions, and need new sign-offs,** since both proofs have changed. One that was sent back keeps that verdict and its note. The note doesn't follow a page that moves, even if it's about that page.
- **Whoever has changed a page that moves becomes a transcriber of its new chapter too,** so someone else has to proofread it. Older builds didn't record who changed which page, so a page that one of them first saved brings all of its chapter's transcribers.
- **A closed correction becomes `to_check`** if its page joins a chapter that its closer has transcribed, or its chapter gains a page that they have.

These refusals come in this order, and change nothing:
1. 404 if the book has no such chapter.
2. 409 `released` if that chapter, or the one before it, has been released.
3. 400 `bad_contents` for chapter 1, or if either chapter would be left with no pages or with more than 500.

Otherwise, naming the page on which the chapter already begins succeeds, and changes nothing.

A move is saved all at once. One that would make corrections `to_check` on too many huge pages, such as 150 with 5,000 findings each, gets 413 or 422 and changes nothing. Move fewer pages at a time, or first have a proofreader who transcribed neither chapter check those corrections.

A move changes only where a chapter starts. To change the end of a last chapter that has been begun, go by way of a spare chapter. These steps take a book's only chapter from pages 1 to 4 to pages 1 to 6:
1. Send `PUT …/chapters` with pages 1 to 4, and a spare chapter of pages 5 to 7.
2. Send `{"page":7}` to `PUT …/chapters/2/start`.
3. Send `PUT …/chapters` with just pages 1 to 6.

The same steps can shorten a chapter, if the pages to drop haven't been submitted.

## Symbol tables

A symbol has its `braille` cells and the `print` that they stand for. It may have a `kind`, and may apply only `after` certain kinds, where `start` is the start of a word. The longest match wins, and then the one that names the previous kind.

    {"braille": "⠍", "print": "म", "kind": "consonant"}
    {"braille": "⠜", "print": "आ"}
    {"braille": "⠜", "print": "ा", "after": ["consonant"]}

List a capital or number sign together with the cell that follows it. tables/ has samples for uncontracted English and for Hindi. They're incomplete, and no braille reader has checked them. The English one passes ⠼⠁⠼⠃ as "12", though it has a second number sign. The Hindi one misreads the right braille for "1947-48" and "1,000", as "1947-णदह" and "1,जजज".

A table's name has 1 to 64 small letters (a to z), digits and hyphens, and any other name gets 404. Its body is at most 1 MiB, and a larger one gets 413. A large table can exceed that if it's written with `\u` escapes, so send it as plain UTF-8.

In Malayalam, U+0D28 U+0D4D U+200D always counts as the chillu ൻ, even before റ. Some people type ന്റ that way, and their print is then read as ൻറ, so the right braille gets a finding and braille that reads ൻറ doesn't. They have to leave out the U+200D. To bring an older build's Malayalam, Marathi or Bengali findings up to date, reorder the table's symbols and recheck the book.

## What's proved, and what isn't

The numbers are those of the rules in NOTES.md.

**1. Every page once**
- Proved: Each chapter begins on the page after the one before it ends. Each page of a released chapter is in exactly one volume, and no other page is in any. A volume's file has each page's heading and then all of its dotted cells, in order, wrapped to fit the line. It has as many sheets as the book lists, and no more than `sheets_per_volume`. No edit leaves a page with a braille word that's wider than the line.
- Only tested: That wrapping keeps a word whole if it fits on a line, and the cells and width of headings and footers.
- Not checked: That the contents list every page of the print book, and that each page was sent under its own number.

**2. Unknown cells go to a person**
- Proved: Every dotted cell is in a braille word. A word is known exactly when its table reads all of it, as described under Symbol tables. Each unknown word on a stored page has a finding that says so. After a table changes, that's true again once the page is rechecked, and it can't be released until then.
- Only tested: Refusing a table whose symbols clash, and which cells a finding names.

**3. A second person proofreads**
- Proved: Each released chapter was signed off from an account that never edited it. Only a transcriber edits a page. An edit records them for good, and undoes the sign-off. Whoever has changed a page is a transcriber of the chapter that has it now, however it has moved. Only a proofreader signs, in their own name, and only a coordinator gives out duties.
- Only tested: That an older build's page takes all of its chapter's transcribers with it.
- Not checked: That two accounts are two people.

**4. Everything is accepted first**
- Proved: A chapter is released only if it's signed off, its pages were compared through the current tables, and every finding and description that it then has was accepted. Only a proofreader rules on a finding, and not while they're a transcriber of its chapter. Only a teacher of the subject reviews a description. Each does so in their own name. The comparison reports every different, extra or missing word.
- Only tested: How print is split into words, and which ways of typing a letter count as the same. A mistake there could hide a wrong word. Also that a page is saved with all of its findings (rule 2 covers unknown cells), that matching braille gets none, and how a teacher's subjects are matched with the book's.
- Not checked: That an edit corrects what was sent back. Any edit to a passage drops its decisions, even a send-back. The chapter then has to be signed off again.

**5. Pupils get what was checked**
- Proved: A passage that changes loses its decisions, and a ruling never moves to a different finding. Only a send-back follows a passage to another place, or to a twin, which is a passage with the same kind, print, braille and table. Changing a page's text gives the page and its chapter new revisions, and new findings give the page one. A move gives both of its chapters new revisions, and undoes their sign-offs. A released page never changes, and nor does anything else that its volume is laid out from.
- Only tested: That the routes refuse a decision about an old revision, or a submission that names one. The functions that record a decision are proved to, but a new route could go round those. All 64 cells are checked against Braille ASCII, as glibc has it. No file has been tried on an embosser.

**6. Findings are speakable**
- Only tested: That findings and reports have only letters, digits and pauses, that a pause follows a cell's dots, and that no two characters are named alike. The tests use random titles, notes, print and braille, and every character in Unicode. Nothing has been tried with a screen reader.

**7. A send-back outlasts a change of table or of place**
- Proved: While a passage is unchanged and in its place, a finding that was sent back stays until a proofreader rules on it again. Any other passage of an edited page has each send-back of the twins that the page had. So if a passage changes place, and the page has as many twins of it as before, one of them has the send-back. By rule 4, it holds the chapter until a proofreader accepts it.
- Only tested: That it's listed just once, in what order, and that it has the first one's note if several passages had it.
- Not checked: A passage loses its send-backs if it goes to another page, or is taken out and put back by a later edit.

**8. A lost diagram goes to a teacher**
- Proved: An edit that lowers a page's count of diagrams, or relabels one as text with the same print, marks the page, and drops any earlier decision about a removal. The mark stays, and the page is released only once a teacher of the subject has accepted the removal, in their own name. No edit leaves such an acceptance in place.
- Only tested: Counting a page's diagrams and text passages, and what the reports say.
- Not checked: An edit that deletes a diagram, or both relabels and rewords it, doesn't start the wait if it also adds another, though the new description needs its own review. Nor is a diagram noticed if it was never submitted as one, or was removed under a build that didn't watch for that. An acceptance that an older build kept through an edit stands until the next.

**9. Corrections are closed first**
- Proved: Every correction on a released page is closed. Only a proofreader closes one, in their own name, and not while they're a transcriber of its chapter. Any edit of its page leaves it to be checked again. So does a move that brings its page together with its closer's work from the other chapter.
- Only tested: Which of the two holdups a correction has, and what the reports and the worklist say.
- Not checked: That the braille was corrected. A proofreader can close a correction with no edit made.

**10. A correction is never lost**
- Proved: A stored correction keeps its page and its number, and its note, who marked it and the marked line never change.
- Only tested: That it has the line that its `sheet` and `line` named, with the right passage and word, and the places in the worklist. Those are compared with every line of randomly drawn proofs.

**11. A move loses nothing**
- Proved: After a move, every page is still stored and is just as it was, except that a correction's state may have become `to_check`.
- Only tested: That proofs, reports and worklists then show a page in its new chapter.

**12. A move changes only its two chapters**
- Proved: The chapter begins on the page that was named. Together, it and the one before it have the same pages as they did. Every chapter keeps its number and title, and the book's other chapters don't change at all. Apart from the server's own limits, a move is refused exactly when one of the three reasons under Moving the start of a chapter applies.
- Only tested: Which refusal it gets, and that naming the chapter's own first page changes nothing.

**For every rule**
- Signing in, reading a request and sending its reply are only tested. So it isn't proved that the text, `kind` or `verdict` that's saved is the one that was sent, that it goes to the chapter, page, finding or correction that was named, or that a reply has the file that was asked for.
- That fair requests succeed is only tested, against a plain model of the whole workflow. Who may call each route, which coordinator may manage which, races, crashes and a book of the largest size are tested too, as is rechecking one while others work.
- A ruling stands, and a correction stays closed, if the person who decided it goes on to edit another page of the chapter. A ruling also stands if a move makes them a transcriber of its chapter. Someone else still has to sign the chapter off.
- What's proved of stored data holds for every route, including any that's added later. Moves are the exception. Rules 11 and 12, and a move's new revisions and reopened corrections, are proved of the function that makes a move, which a new route could go round.
- The proofs trust the store to give back what it was given, and say nothing of a request that panics.
- Data that an older build saved isn't checked again. A page keeps that build's findings until it's edited, or rechecked after its table changes. A word on it that's wider than a line is still cut, with no finding. An older build can't open what this one saves, so take a backup before upgrading.
