import tasks
import server/scenarios { kill, start }
import ./samples { numeral }
import ./school { chapter_ranges, passage, refusal, School, with_server }

with scenarios

test "an early chapter goes out first, and the rest follow in volumes of their own" {
  with_server(() => {
    school = School.open([(5, 5), (6, 6), (7, 7)])
    _ = school.submit(5, [passage("cat", "⠉⠁⠞")])
    _ = school.proofread(1)
    expect school.release(1).json_at("volumes")
      == `[{"number":1,"pages":{"first":5,"last":5},"sheets":1}]`
    first_volume = school.fetch("/volumes/1").body
    expect first_volume.contains("-#E\r\nCAT\r\n")
    expect school.fetch("/volumes/2").status() == 404

    for page in 6..=7 { _ = school.submit(page, [passage("dog", "⠙⠕⠛")]) }
    for chapter in 2..=3 { _ = school.proofread(chapter) }
    kill()
    start([])
    expect school.release(3).json_at("volumes.1")
      == `{"number":2,"pages":{"first":6,"last":7},"sheets":2}`
    expect school.fetch("/volumes/1").body == first_volume
    expect refusal(school.release(3)) == "409 released"
    expect school.release(4).status() == 404
  })
}

test "a chapter isn't released while any one check is missing, or has sent it back" {
  (missing, is_sent_back) = (each("ruling", "review", "proofreading"), each(false, true))
  with_server(() => {
    school = School.open([(1, 1)])
    _ = school.submit(1, [passage("the", "⠮", "diagram")])
    for step in ["ruling", "review", "proofreading"] {
      if step != missing { decide(school, step, "accept") }
    }

    if is_sent_back { decide(school, missing, "send_back") }
    expect refusal(school.release(1)) == "409 not_cleared"
    decide(school, missing, "accept")
    expect School { ..school, coordinator: school.transcriber }.release(1).status() == 403
    expect school.release(1).status() == 201
  })
}

fn decide(school: School, step: Str, verdict: Str) {
  reply = match step {
    "ruling" => school.rule(page: 1, revision: 1, verdict: verdict)
    "review" => school.review(page: 1, revision: 1, verdict: verdict)
    else => school.proofread(1, verdict)
  }

  expect reply.status() == 204
}

test "a cleared chapter waits for those before it" {
  with_server(() => {
    school = School.open([(1, 1), (2, 2)])
    _ = school.submit(2, [])
    _ = school.proofread(2)
    expect school.release(2).text_at("message") == "Chapter 1 has not been cleared."
  })
}

test "nothing about a released chapter can change" {
  with_server(() => {
    school = School.open([(1, 1)])
    _ = school.submit(1, [passage("the", "⠮", "diagram")])
    for step in ["ruling", "review", "proofreading"] { decide(school, step, "accept") }
    _ = school.release(1)
    replies = [
      school.submit(1, []),
      school.rule(page: 1, revision: 1, verdict: "send_back"),
      school.review(page: 1, revision: 1, verdict: "send_back"),
      school.proofread(1, "send_back"),
    ]

    expect replies.all(reply => refusal(reply) == "409 released")
  })
}

test "when an edit races with the sign-off and two releases, only what was read goes out, once" {
  with_server(() => {
    school = School.open([(1, 1)])
    _ = school.submit(1, [passage("cat", "⠉⠁⠞")])
    _ = school.proofread(1)
    statuses = simulate(only: [], () => tasks.map_index(4, at => match at {
      0 => school.submit(1, [passage("dog", "⠙⠕⠛")]).status()
      1 => school.proofread_revision(1, 1).status()
      else => school.release(1).status()
    }))

    volume = school.fetch("/volumes/1")
    if statuses[0] == 200 {
      expect not statuses.has(201) and volume.status() == 404
    } else {
      expect statuses.count(status => status == 201) == 1 and volume.contains("CAT")
    }
  })
}

test "whatever fails, an acknowledged release is kept, and a retry adds no second volume" {
  with_server(() => {
    school = School.open([(1, 1)])
    _ = school.submit(1, [])
    _ = school.proofread(1)
    reply = simulate(() => school.release(1))
    retry = school.release(1)
    if reply.end is :status(201) { expect refusal(retry) == "409 released" }
    expect school.fetch("").int_at("volumes.size") == 1
  })
}

type LineCount = Int where 1 <= it <= 26
type ChapterLines = List<LineCount> where 1 <= it.size <= 4
data Planned { lines: ChapterLines, is_released_at_once: Bool }
type Plan = List<Planned> where 1 <= it.size <= 4

test "the embossed volumes have every line of every page once, in order" (plan: Plan) {
  ranges = chapter_ranges(plan.map(chapter => chapter.lines.size))
  with_server(() => {
    school = open_with_small_volumes(ranges)
    var expected = List<Text>()
    for at, chapter in plan {
      for offset, count in chapter.lines {
        number = ranges[at].0 + offset
        lines = List.filled(count, "⠁".repeat(number)).join("\n")
        _ = school.submit(number, [passage(lines.replace("⠁", "a"), lines)])
        expected.push(numeral(number).pad_start(40, '-'))
        expected.grow_by(count, "A".repeat(number))
      }

      _ = school.proofread(at + 1)
      if chapter.is_released_at_once or at + 1 == plan.size { _ = school.release(at + 1) }
    }

    expect embossed_lines(school) == expected
  })
}

test "a page that no volume could hold is refused" {
  with_server(() => {
    school = open_with_small_volumes([(1, 1)])
    expect school.submit(1, [passage("", "\n".repeat(25))]).status() == 200
    expect refusal(school.submit(1, [passage("", "\n".repeat(26))])) == "400 page_too_long"
  })
}

// A volume has three sheets, each with nine lines of text.
fn open_with_small_volumes(chapters: [(Int, Int)]) -> School {
  School.open_in_format(chapters, layout.Format { lines_per_sheet: 10, sheets_per_volume: 3 })
}

// Leaves out blank lines, and the last line of each sheet.
fn embossed_lines(school: School) -> List<Text> {
  book = school.fetch("")
  var lines = List<Text>()
  for at in 0..book.int_at("volumes.size") {
    file = school.fetch("/volumes/{at + 1}").body
    sheets = file.trim_suffix("\u{c}").split('\u{c}').list()
    expect sheets.size == book.int_at("volumes.{at}.sheets") and sheets.size <= 3
    for sheet in sheets {
      rows = sheet.lines()
      expect rows.size == 10
      for row in rows[..9] {
        if not row.is_empty() { lines.push(row) }
      }
    }
  }

  lines
}
