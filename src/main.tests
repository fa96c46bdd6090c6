// Tests of the whole server. Those that use `set_up_school` find every route by themselves.
import json
import server/access_test { Customer }
import server/request_search
import server/scenarios { anonymous }
import ./duties { Duties }
import ./school { hire, page_replacing, passage, School, with_server }

const other_writes = "POST PUT /* except /login /logout /password"

const proofreaders_writes: List<Text> = [
  "/books/:id/pages/:number/rulings",
  "/books/:id/pages/:number/checks",
  "/books/:id/chapters/:number/proofreading",
  "/books/:id/chapters/:number/corrections",
]

fn set_up_school(name: Str) -> Customer {
  school = School.open([(1, 1), (2, 3)], name)
  coordinator = school.coordinator
  visitor = hire(coordinator, "{name}-visitor", Duties {})
  _ = school.submit(1, [
    passage("the", "⠮", "diagram"),
    `{"kind":"text","print":"a","braille":"⠁","table":"english"}`,
  ])
  _ = school.rule(page: 1, revision: 1)
  _ = school.review(page: 1, revision: 1)
  for verdict in ["send_back", "accept"] { _ = school.proofread(1, verdict) }
  _ = school.release(1)

  _ = school.send_contents([(1, 1), (2, 3), (4, 4)])
  for page in [3, 4] { _ = school.move_start(3, page) }

  // The second chapter is left open, for the generated requests to work on.
  diagram = passage("the", "⠮", "diagram")
  _ = school.submit(2, [diagram])
  _ = school.submit(3, [diagram, diagram])
  _ = school.transcriber.put("{school.book}/pages/3", page_replacing(1, [diagram]))
  _ = school.review_removal(page: 3, revision: 2)
  _ = school.rule(page: 2, revision: 1)
  _ = school.review(page: 2, revision: 1)
  _ = school.proofread(2)
  _ = school.mark(sheet: 1, line: 2, chapter: 2)
  _ = school.check_correction(page: 2, revision: 1)
  _ = hire(coordinator, "{name}-newcomer", Duties {}).post(
    "/password",
    json.object()
      .put("old_password", "{name}-newcomer password")
      .put("new_password", "one of my own")
      .finish(),
  )
  Customer {
    people: [coordinator, school.transcriber, school.proofreader, school.teacher, visitor],
    refused: [
      (visitor, other_writes),
      (school.transcriber, "{other_writes} /books/:id/pages/:number"),
      (school.teacher, "{other_writes} /books/:id/pages/:number/reviews"),
      (school.proofreader, "{other_writes} {proofreaders_writes.join(" ")}"),
    ],
  }
}

// The staff of one school share everything, so this is about strangers and duties.
test "each route refuses strangers, and people without the duty" with scenarios {
  set_time_limit(5m)
  access_test.run(with_server, set_up_school, [:shared("/*")])
}

test "no sequence of requests breaks a rule" (seed: request_search.Seed) with scenarios {
  set_time_limit(120s)
  request_search.run(with_server, seed, set_up_school)
}

test "the health check needs no token" with scenarios {
  with_server(() => { expect anonymous().get("/healthz").status() == 200 })
}
