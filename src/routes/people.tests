import server/scenarios { anonymous }
import ../school { hire, log_in, new_person, with_server }

with scenarios

test "only a coordinator adds people" {
  with_server(() => {
    meera = log_in("meera")
    tara = hire(meera, "tara", Duties { transcribes: true })
    second_account = new_person("tara2", Duties { proofreads: true })
    expect tara.post("/people", second_account).status() == 403
    expect anonymous().post("/people", second_account).status() == 401
    expect meera.post("/people", new_person("Tara", Duties {})).status() == 409
  })
}
