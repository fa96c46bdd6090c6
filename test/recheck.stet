// Rechecks a book of 2,000 pages that each use three of the largest tables, while someone else
// works.
import json { Json }
import tasks
import web
import ./served { hire, log_in, plan_book, recheck, send }

const page_count = 2_000
const chapters = [(1, 500), (501, 1_000), (1_001, 1_500), (1_501, 2_000)]
const tables: List<Text> = ["english", "second", "third"]

data Symbol is Json { braille: Text, print: Text }
data Passage is Json { kind: Text, print: Text, braille: Text, table: Text }
data Page is Json { revision: Int }

fn largest_table() -> List<Symbol> {
  digits = "⠚⠁⠃⠉⠙⠑⠋⠛⠓⠊".char_list()
  var symbols: List<Symbol> = [Symbol { braille: "⠉⠁⠞", print: "cat" }]
  for number in 1..10_000 {
    var braille = "⠼"
    for digit in "{number}".bytes { braille.push_char(digits[digit - '0']) }
    symbols.push(Symbol { braille, print: "{number}" })
  }

  symbols
}

fn save_table(coordinator: web.Client, name: Str, symbols: List<Symbol>) {
  _ = send(coordinator, "PUT", "/tables/{name}", json.object().put("symbols", symbols).finish())
}

fn is_rechecked(client: web.Client, id: Str, number: Int) -> Bool {
  client.get_json<Page>("/books/{id}/pages/{number}").revision == 2
}

// Reads and writes after the recheck's first page, and before its last.
fn work_meanwhile(proofreader: web.Client, id: Str) {
  while not is_rechecked(proofreader, id, 1) {}
  verdict = `{"revision":500,"verdict":"accept"}`
  _ = send(proofreader, "POST", "/books/{id}/chapters/1/proofreading", verdict)
  if is_rechecked(proofreader, id, page_count) { panic("others had to wait for the recheck") }
}

fn main() {
  server = served.start()
  coordinator = log_in("meera")
  transcriber = hire(coordinator, "tara", "transcribes")
  proofreader = hire(coordinator, "pranav", "proofreads")
  symbols = largest_table()
  for name in tables { save_table(coordinator, name, symbols) }
  id = plan_book(coordinator, chapters)

  passages = tables.map(table => Passage { kind: "text", print: "cat", braille: "⠉⠁⠞", table })
  page = json.object().put("passages", passages).finish()
  for number in 1..=page_count {
    _ = send(transcriber, "PUT", "/books/{id}/pages/{number}", page)
  }

  save_table(coordinator, "second", symbols.reversed())
  (rechecked, _) = tasks.all(() => recheck(coordinator, id), () => work_meanwhile(proofreader, id))
  if rechecked != List.filled_by(page_count, at => at + 1) { panic("a page wasn't rechecked") }
  for number in 1..=chapters.size {
    chapter = coordinator.get("/books/{id}/chapters/{number}")
    if chapter.body.contains("table_changed") { panic("a page is still out of date") }
  }

  if not recheck(coordinator, id).is_empty() { panic("a page was rechecked twice") }
  served.stop(server)
}
