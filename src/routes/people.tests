import server/scenarios { anonymous, start }
import ../school { hire, id_of, log_in, new_person, passage, refusal, School, with_server }

with scenarios

test "only a coordinator adds people" {
  with_server(() => {
    meera = log_in("meera")
    tara = hire(meera, "tara", Duties { transcribes: true })
    second_account = new_person("tara2", Duties { proofreads: true })
    expect tara.post("/people", second_account).status() == 403
    expect anonymous().post("/people", second_account).status() == 401
    expect meera.post("/people", new_person("Tara", Duties {})).status() == 409
  })
}

test "a coordinator changes someone's duties, and they can't themselves" {
  with_server(() => {
    meera = log_in("meera")
    tara = hire(meera, "tara", Duties { transcribes: true })
    path = "/people/{id_of(meera, "tara")}/duties"
    expect tara.put(path, `{"proofreads":true}`).status() == 403
    expect meera.put(path, `{"teaches":["Science"]}`).status() == 200
    expect tara.get("/people").json_at("people.1.duties")
      == json.encode(Duties { teaches: ["Science"] })
    expect meera.put("/people/nobody/duties", `{}`).status() == 404
  })
}

test "someone who has left is shut out, and keeps their id if they come back" {
  with_server(() => {
    meera = log_in("meera")
    tara = hire(meera, "tara", Duties {})
    id = id_of(meera, "tara")
    expect meera.put("/people/{id}/access", `{"is_active":false}`).status() == 204
    expect tara.get("/people").status() == 401
    expect meera.put("/people/{id}/access", `{"is_active":true}`).status() == 204
    expect id_of(log_in("tara"), "tara") == id
  })
}

test "a disabled account's decisions still count" {
  with_server(() => {
    school = School.open([(1, 1)])
    _ = school.submit(1, [passage("cat", "⠉⠕⠞")])
    expect school.rule(page: 1, revision: 1).status() == 204
    expect school.proofread(1).status() == 204
    id = id_of(school.coordinator, "our-proofreader")
    expect school.coordinator.put("/people/{id}/access", `{"is_active":false}`).status() == 204

    expect school.release(1).status() == 201
    expect school.fetch("/report").body.lines().last_items(2)
      == ["Volume 1 has print page 1, on 1 sheet.", "Every print page is in a volume."]
  })
}

test "people change their own passwords, and a coordinator resets a forgotten one" {
  with_server(() => {
    meera = log_in("meera")
    tara = hire(meera, "tara", Duties {})
    change = `{"old_password":"tara password","new_password":"known only to me"}`
    expect tara.post("/password", change).status() == 200
    expect anonymous().post("/login", "name=tara&password=tara+password", :form).status() == 401

    path = "/people/{id_of(meera, "tara")}/password"
    expect meera.put(path, `{"password":"tara password"}`).status() == 204
    expect log_in("tara").get("/people").status() == 200
  })
}

test "a coordinator who tries to reset their own password is told why they can't" {
  with_server(() => {
    meera = log_in("meera")
    reply = meera.put("/people/{id_of(meera, "meera")}/password", `{"password":"another password"}`)
    expect reply.status() == 403
    expect reply.text_at("message")
      == "Only a later coordinator may do that to a coordinator's account."
  })
}

test "whoever asks to change whichever account, a refusal has a sentence" {
  with_server(() => {
    meera = log_in("meera")
    callers = [anonymous(), hire(meera, "tara", Duties {}), meera]
    ids: List<Text> = [id_of(meera, "meera"), id_of(meera, "tara"), "nobody"]
    changes = [
      ("duties", `{}`),
      ("access", `{"is_active":false}`),
      ("access", `{"is_active":true}`),
      ("password", `{"password":"short"}`),
      ("password", `{"password":"another password"}`),
    ]

    for caller in callers {
      for id in ids {
        for (part, body) in changes {
          reply = caller.put("/people/{id}/{part}", body)
          expect reply.status() < 300 or reply.text_at("message").words().count() >= 3
        }
      }
    }
  })
}

fn restart_with_coordinator(name: Str) {
  start(["COORDINATOR_NAME={name}", "COORDINATOR_PASSWORD={name} password"])
}

fn try_log_in(name: Str) -> scenarios.Reply {
  anonymous().post("/login", "name={name}&password={name}+password", :form)
}

test "a new coordinator shuts out the one who has left" {
  with_server(() => {
    meera = log_in("meera")
    restart_with_coordinator("ravi")
    ravi = log_in("ravi")
    disable = `{"is_active":false}`
    for caller in [meera, ravi] {
      refused = caller.put("/people/{id_of(ravi, "ravi")}/access", disable)
      expect refusal(refused) == "403 outranked"
    }

    expect ravi.put("/people/{id_of(ravi, "meera")}/access", disable).status() == 204
    expect meera.get("/people").status() == 401
    expect try_log_in("meera").status() == 403

    restart_with_coordinator("meera")
    expect meera.get("/people").status() == 401
    expect try_log_in("meera").status() == 403
    expect try_log_in("meera").text_at("message").words().count() >= 3
  })
}

// The names aren't in alphabetical order, and one may be given again at a later start.
const coordinators: [Str; 3] = ["meera", "ravi", "asha"]

test "a coordinator manages the accounts of just those who were added before them" {
  (repeated, is_gone) = (each(0..2), each(false, true))
  with_server(() => {
    restart_with_coordinator("ravi")
    if is_gone {
      ravi = log_in("ravi")
      expect ravi.put("/people/{id_of(ravi, "meera")}/access", `{"is_active":false}`).status()
        == 204
    }

    for name in [coordinators[repeated], "asha", coordinators[repeated]] {
      restart_with_coordinator(name)
    }

    for caller_at, caller_name in reverse coordinators {
      caller = log_in(caller_name)
      for at, name in coordinators {
        changes: List<(Text, Text)> = [
          ("access", `{"is_active":false}`),
          ("access", `{"is_active":true}`),
          ("password", json.object().put("password", "{name} password").finish()),
        ]

        for (part, body) in changes {
          reply = caller.put("/people/{id_of(caller, name)}/{part}", body)
          expect reply.status() == if at < caller_at { 204 } else { 403 }
          expect at < caller_at or refusal(reply) == "403 outranked"
        }
      }
    }
  })
}
