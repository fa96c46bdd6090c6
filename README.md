# Braille textbook checking

An HTTP service for a school that makes its own braille textbooks. Transcribers submit each print page with its braille, and the service reads the cells back through the school's symbol tables and lists the mismatches. A braille reader rules on those and proofreads the chapter by touch, and a subject teacher reviews the descriptions of diagrams. Cleared chapters are released as volumes to emboss, so the first can reach pupils while the rest are being transcribed.

## Running it

    stet build
    COORDINATOR_NAME=meera COORDINATOR_PASSWORD='a long password' tmp/main

That makes the first coordinator's account. The server listens on `HOST` and `PORT` (127.0.0.1:8080), and saves its data in the folder `DATA` (data/).

This takes a first chapter from transcription to the embosser:

```sh
url=127.0.0.1:8080
field() { sed -E "s/.*\"$1\":\"([^\"]*)\".*/\1/"; }
log_in() { curl -s $url/login -d "name=$1" -d 'password=a long password' | field token; }
as() { token=$1 route=$2; shift 2; curl -s -H "Authorization: Bearer $token" "$url$route" "$@"; }

meera=$(log_in meera)
as $meera /people --json '{"name":"tara","password":"a long password","duties":{"transcribes":true}}'
as $meera /people --json '{"name":"pranav","password":"a long password","duties":{"proofreads":true}}'
as $meera /tables/hindi -X PUT --json @tables/hindi.json
book=/books/$(as $meera /books --json '{"title":"हमारा भारत","subject":"Geography","table":"hindi",
  "chapters":[{"title":"देश","pages":{"first":1,"last":1}},
              {"title":"नदियाँ","pages":{"first":2,"last":20}}]}' | field id)

tara=$(log_in tara) pranav=$(log_in pranav)
as $tara $book/pages/1 -X PUT --json '{"passages":[{"kind":"text","print":"१ भारत","braille":"⠼⠁ ⠘⠜⠗⠞"}]}'
as $pranav $book/pages/1/report
as $pranav $book/pages/1/rulings --json '{"revision":1,"passage":1,"finding":1,"verdict":"accept"}'
as $pranav $book/chapters/1/proof
as $pranav $book/chapters/1/proofreading --json '{"revision":1,"verdict":"accept"}'

as $meera $book/releases --json '{"through_chapter":1}'
as $meera $book/volumes/1
as $meera $book/report
```

## Routes

Everyone who's signed in may use every GET. `…` stands for `/books/:id`. A refusal has a code in `error`, and a sentence in `message`.

| Route | Who | Body, or reply |
|-|-|-|
| `POST /login`, `/logout`, `/password` | anyone with an account | `name` and `password` get a bearer token. To change a password, send `old_password` and `new_password` |
| `POST /people` | coordinator | `name`, `password`, `duties` |
| `PUT /people/:id/duties` | coordinator | `transcribes`, `proofreads`, and `teaches`, a list of subjects |
| `PUT /people/:id/access`, `/people/:id/password` | coordinator | `is_active`, or `password` |
| `PUT /tables/:name` | coordinator | `symbols`, as below |
| `POST /books` | coordinator | `title`, `subject`, `table`, `chapters`, and optionally a `format` of `cells_per_line` (40), `lines_per_sheet` (25) and `sheets_per_volume` (80) |
| `PUT …/chapters` | coordinator | `chapters`, to correct the contents |
| `PUT …/pages/:number` | transcriber | `passages`, each with a `kind` of `text` or `diagram`, `print`, Unicode `braille`, and optionally its own `table`. A blank page has none |
| `POST …/pages/:number/rulings` | proofreader | the page's `revision`, `passage`, `finding`, `verdict` |
| `POST …/pages/:number/reviews` | subject teacher | the page's `revision`, `passage`, `verdict` |
| `POST …/chapters/:number/proofreading` | proofreader | the chapter's `revision`, `verdict` |
| `POST …/recheck` | coordinator | Compares the unreleased pages again, after a table has changed |
| `POST …/releases` | coordinator | `through_chapter` |
| `GET /people`, `/tables`, `/tables/:name`, `/books`, `…`, `…/chapters/:number`, `…/pages/:number` | | JSON. `/books` takes `limit`, and its reply's `next` as `from` |
| `GET …/report`, `…/chapters/:number/report`, `…/pages/:number/report` | | Plain text to listen to. A page's has its findings |
| `GET …/chapters/:number/proof`, `…/volumes/:number` | | A BRF file, or braille patterns with `?encoding=unicode`. A proof's revision is in its `chapter-revision` header |

A `verdict` is `accept` or `send_back`, and may come with a `note`.

## Symbol tables

A symbol has its `braille` cells and the `print` that they stand for. It may have a `kind`, and may apply only `after` certain kinds, where `start` is the start of a word. The longest match wins, and then the one that names the previous kind.

    {"braille": "⠍", "print": "म", "kind": "consonant"}
    {"braille": "⠜", "print": "आ"}
    {"braille": "⠜", "print": "ा", "after": ["consonant"]}

List a capital or number sign together with the cell that follows it. tables/ has samples for uncontracted English and for Hindi. They're incomplete, and no braille reader has checked them.

## What's proved, and what isn't

The numbers are those of the rules in NOTES.md.

**1. Every page once**
- Proved: A book's chapters leave no gap. Each page of a released chapter is in exactly one volume's range, and no other page is in any. The file for a range has each page's heading and then all of its dotted cells, in order, wrapped to fit the line. Each stored volume's file has just the sheets that the book lists, and no more than `sheets_per_volume`.
- Only tested: That the routes send the file for the volume or chapter that was asked for, that wrapping keeps words whole, and the cells and width of headings and footers.

**2. Unknown cells go to a person**
- Proved: Braille is split into words at blanks and line ends, and no dotted cell is left out. A word is known exactly when its table reads it to the end, by the rule under Symbol tables, and then it reads as those symbols' print. On every stored page, each word that's unknown to today's table has a finding that says so, unless that table has changed since the page was compared.
- Only tested: Reading cells from a request, splitting print into words, evening out the ways to type a letter, refusing a table whose symbols clash, and which cells a finding names.

**3. A second person proofreads**
- Proved: Each released chapter was accepted by someone who isn't among its transcribers. Whoever edits a page is a transcriber, is recorded for good, and undoes the sign-off. Only a proofreader signs, in their own name, and only a coordinator gives out duties.
- Only tested: Signing in.

**4. Everything is accepted first**
- Proved: When a page is compared, it gets every mismatch that the comparison finds, and no different, extra or missing word is left out of those. A chapter counts as cleared exactly when it's signed off, its pages were compared through the current tables, and every finding and description was accepted. Only a cleared chapter is released, and its pages stay accepted. A ruling comes from a proofreader who hasn't transcribed any of the chapter so far, and a review from a teacher of the subject, each in their own name.
- Only tested: Matching a teacher's subjects with the book's, and that matching braille gets no finding. That a route saves the page just as it was compared is proved for unknown cells, and only tested for the other findings.

**5. Pupils get what was checked**
- Proved: A passage that changes loses its decisions. One that doesn't keeps its review, and each ruling stays with its own mismatch. New text gives the page and its chapter a new revision, and new findings give the page one. A decision is recorded only if it's given the current revision. A released page never changes, and nor does anything else that its volume is laid out from.
- Only tested: That the routes pass on the revision, passage and finding that a request names. All 64 cells are checked against Braille ASCII, as glibc has it. No file has been tried on an embosser.

**6. Findings are speakable**
- Only tested: The wording of findings and reports, and that they have only letters, digits and pauses, with drawn titles, notes, print and braille, and with every character that Unicode has assigned. They haven't been tried with a screen reader.

What's proved of stored data holds for every route, including any that's added later. The proofs trust the store to give back the rows that it was given, and say nothing of a request that panics. The rules that `State.rules` names are also checked on every saved change. The facts in src/validity.stet and src/specs/sizes.stet aren't: they're proved from an empty store on, so nothing checks them of rows that an older build saved.

That fair requests succeed is only tested, against a plain model of the whole workflow. Who may call each route, races, crashes and a book of the largest size are tested too.
