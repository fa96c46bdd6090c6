// Takes the largest book that the limits allow through the built server, and checks that its
// volumes survive a kill.
import exec
import json { Json }
import web
import ./served { hire, log_in, plan_book, send, start }

const english_table: Str = embed "../tables/english.json"
const page_count = 2_000
const pages_per_chapter = 500

// The second has room for all but one page of the first.
const chapters = [(1, 500), (501, 501), (502, 1_000), (1_001, 1_500), (1_501, 2_000)]

data Volume { number: Int }
data Book is Json { volumes: List<Volume> }
data Chapter is Json { revision: Int }

fn page(print: Str, braille: Str) -> Text {
  passage = json.object().put("kind", "text").put("print", print).put("braille", braille)
  `{"passages":[` + passage.finish() + "]}"
}

fn count_in(response: web.Response, wanted: Str) -> Int { response.body.utf8_lossy().count(wanted) }

// Gives each page of the first chapter as many unknown words as it can hold, and marks the last
// line of its proof. The worklist then has over 500 MB.
fn check_longest_worklist(transcriber: web.Client, proofreader: web.Client, id: Str) {
  worst = page("a ".repeat(10_000), "⠮ ".repeat(5_000))
  for number in 1..=pages_per_chapter {
    reply = send(transcriber, "PUT", "/books/{id}/pages/{number}", worst)
    if count_in(reply, "unknown_cells") != 5_000 { panic("an unknown cell wasn't reported") }
  }

  mark = `{"revision":500,"sheet":5230,"line":4,"note":"Indent this"}`
  _ = send(proofreader, "POST", "/books/{id}/chapters/1/corrections", mark)

  var worklist =
    proofreader.open("/books/{id}/chapters/1/worklist", web.Request { max_body: 1 << 30 })
  var chunk = List<u8>(), lines = 0
  while worklist.next(edit chunk) { lines += chunk.count(byte => byte == '\n') }
  if lines != pages_per_chapter * 5_001 + 2 { panic("the worklist isn't whole") }
}

// Here the time goes on comparing the pages, and not on opening their tables.
fn check_long_recheck(coordinator: web.Client, id: Str) {
  table = english_table.replace(`{"symbols": [`, `{"symbols": [{"braille":"⠮","print":"the"},`)
  _ = send(coordinator, "PUT", "/tables/english", table)
  if served.recheck(coordinator, id).size != page_count { panic("a page wasn't rechecked") }
}

fn main() {
  var server = start()
  coordinator = log_in("meera")
  transcriber = hire(coordinator, "tara", "transcribes")
  proofreader = hire(coordinator, "pranav", "proofreads")
  _ = send(coordinator, "PUT", "/tables/english", english_table)
  id = plan_book(coordinator, chapters)

  check_longest_worklist(transcriber, proofreader, id)

  // The longest move, there and back.
  for body in [`{"page":2}`, `{"page":501}`] {
    _ = send(coordinator, "PUT", "/books/{id}/chapters/2/start", body)
  }

  full_page = page("cats ".repeat(2_000), "⠉⠁⠞⠎ ".repeat(2_000))
  for number in pages_per_chapter + 1..=page_count {
    _ = send(transcriber, "PUT", "/books/{id}/pages/{number}", full_page)
  }

  check_long_recheck(coordinator, id)
  for number in 1..=pages_per_chapter {
    _ = send(transcriber, "PUT", "/books/{id}/pages/{number}", full_page)
  }

  accepted = `{"revision":3,"correction":1,"verdict":"accept"}`
  _ = send(proofreader, "POST", "/books/{id}/pages/{pages_per_chapter}/checks", accepted)

  for number in 1..=chapters.size {
    revision = proofreader.get_json<Chapter>("/books/{id}/chapters/{number}").revision
    verdict = json.object().put("revision", revision).put("verdict", "accept").finish()
    _ = send(proofreader, "POST", "/books/{id}/chapters/{number}/proofreading", verdict)
  }

  _ = send(
    coordinator,
    "POST",
    "/books/{id}/releases",
    json.object().put("through_chapter", chapters.size).finish(),
  )
  _ = exec.stop(server, :kill, 0s)
  server = start()

  var page_rules = 0, words = 0
  for volume in coordinator.get_json<Book>("/books/{id}").volumes {
    file = coordinator.get("/books/{id}/volumes/{volume.number}")
    page_rules += count_in(file, "-#")
    words += count_in(file, "CATS")
  }

  if page_rules != page_count or words != page_count * 2_000 {
    panic("the volumes don't add up to the book")
  }

  served.stop(server)
}
