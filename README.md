# Braille textbook checking

An HTTP service for a school that makes its own braille textbooks. Transcribers submit each print page with its braille, and the service reads the cells back through the school's symbol tables and lists the mismatches. A braille reader rules on those and proofreads the chapter by touch, and a subject teacher reviews the descriptions of diagrams. Cleared chapters are released as volumes to emboss, so the first can reach pupils while the rest are being transcribed.

## Running it

    stet build
    COORDINATOR_NAME=meera COORDINATOR_PASSWORD='a long password' tmp/main

That makes the first coordinator's account. The server listens on `HOST` and `PORT` (127.0.0.1:8080), and saves its data in the folder `DATA` (data/).

This takes a first chapter from transcription to the embosser:

```sh
url=127.0.0.1:8080
field() { sed -E "s/.*\"$1\":\"([^\"]*)\".*/\1/"; }
log_in() { curl -s $url/login -d "name=$1" -d 'password=a long password' | field token; }
as() { token=$1 route=$2; shift 2; curl -s -H "Authorization: Bearer $token" "$url$route" "$@"; }

meera=$(log_in meera)
as $meera /people --json '{"name":"tara","password":"a long password","duties":{"transcribes":true}}'
as $meera /people --json '{"name":"pranav","password":"a long password","duties":{"proofreads":true}}'
as $meera /tables/hindi -X PUT --json @tables/hindi.json
book=/books/$(as $meera /books --json '{"title":"हमारा भारत","subject":"Geography","table":"hindi",
  "chapters":[{"title":"देश","pages":{"first":1,"last":1}},
              {"title":"नदियाँ","pages":{"first":2,"last":20}}]}' | field id)

tara=$(log_in tara) pranav=$(log_in pranav)
as $tara $book/pages/1 -X PUT --json '{"passages":[{"kind":"text","print":"१ भारत","braille":"⠼⠁ ⠘⠜⠗⠞"}]}'
as $pranav $book/pages/1/report
as $pranav $book/pages/1/rulings --json '{"revision":1,"passage":1,"finding":1,"verdict":"accept"}'
as $pranav $book/chapters/1/proof
as $pranav $book/chapters/1/proofreading --json '{"revision":1,"verdict":"accept"}'

as $meera $book/releases --json '{"through_chapter":1}'
as $meera $book/volumes/1
as $meera $book/report
```

## Routes

Everyone who's signed in may use every GET. `…` stands for `/books/:id`. A refusal has a code in `error`, and a sentence in `message`.

| Route | Who | Body, or reply |
|-|-|-|
| `POST /login`, `/logout`, `/password` | anyone with an account | `name` and `password` get a bearer token. To change a password, send `old_password` and `new_password` |
| `POST /people` | coordinator | `name`, `password`, `duties` |
| `PUT /people/:id/duties` | coordinator | `transcribes`, `proofreads`, and `teaches`, a list of subjects |
| `PUT /people/:id/access`, `/people/:id/password` | coordinator | `is_active`, or `password` |
| `PUT /tables/:name` | coordinator | `symbols`, as below |
| `POST /books` | coordinator | `title`, `subject`, `table`, `chapters`, and optionally a `format` of `cells_per_line` (40), `lines_per_sheet` (25) and `sheets_per_volume` (80) |
| `PUT …/chapters` | coordinator | `chapters`, to correct the contents |
| `PUT …/pages/:number` | transcriber | `passages`, each with a `kind` of `text` or `diagram`, `print`, Unicode `braille`, and optionally its own `table`. A blank page has none |
| `POST …/pages/:number/rulings` | proofreader | the page's `revision`, `passage`, `finding`, `verdict` |
| `POST …/pages/:number/reviews` | subject teacher | the page's `revision`, `passage`, `verdict` |
| `POST …/chapters/:number/proofreading` | proofreader | the chapter's `revision`, `verdict` |
| `POST …/recheck` | coordinator | Compares the unreleased pages again, after a table has changed |
| `POST …/releases` | coordinator | `through_chapter` |
| `GET /people`, `/tables`, `/tables/:name`, `/books`, `…`, `…/chapters/:number`, `…/pages/:number` | | JSON. `/books` takes `limit`, and its reply's `next` as `from` |
| `GET …/report`, `…/chapters/:number/report`, `…/pages/:number/report` | | Plain text to listen to. A page's has its findings |
| `GET …/chapters/:number/proof`, `…/volumes/:number` | | A BRF file, or braille patterns with `?encoding=unicode`. A proof's revision is in its `chapter-revision` header |

A `verdict` is `accept` or `send_back`, and may come with a `note`.

## Symbol tables

A symbol has its `braille` cells and the `print` that they stand for. It may have a `kind`, and may apply only `after` certain kinds, where `start` is the start of a word. The longest match wins, and then the one that names the previous kind.

    {"braille": "⠍", "print": "म", "kind": "consonant"}
    {"braille": "⠜", "print": "आ"}
    {"braille": "⠜", "print": "ा", "after": ["consonant"]}

List a capital or number sign together with the cell that follows it. tables/ has samples for uncontracted English and for Hindi. They're incomplete, and no braille reader has checked them.

## What's proved, and what isn't

The numbers are those of the rules in NOTES.md. The proofs trust the store to give back the rows that it was given.

| Rule | Proved | Checked on every saved change | Only tested |
|-|-|-|-|
| 1. Every page once | A book's chapters leave no gap. Each page of a released chapter is in exactly one volume's range of pages, and no other page is in any | Each page of a chapter has been submitted when it's released | That a volume's file has those pages, with all their cells, and fits the format |
| 2. Unknown cells go to a person | When a page is compared, each word that isn't made of its table's symbols gets a finding that says so. If there are no mismatches, the words' readings equal the print's words | A changed table has a new version | Splitting text into words, loading the right table, and what a known word reads as |
| 3. A second person proofreads | Each released chapter was accepted by someone who isn't among its recorded transcribers | Whoever edits a page is recorded for good, and undoes the sign-off. Only a proofreader signs, in their own name | |
| 4. Everything is accepted first | A chapter counts as cleared exactly when it's signed off, its pages were compared through the current tables' versions, and every finding and description was accepted | Only a cleared chapter is released. Decisions come from people with that duty | |
| 5. Pupils get what was checked | A passage that changes loses its decisions. A chapter's verdict has to name its current revision | Released pages and volumes never change | That a ruling or review has to name the page's current revision |
| 6. Findings are speakable | | | Their wording, and that they have only letters, digits and pauses. They haven't been tried with a screen reader |

Who may call each route, races, crashes and a book of the largest size are tested too.
