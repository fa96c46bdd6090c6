import server/scenarios
import ../duties { Duties }
import ../school { hire, with_server }

with scenarios

test "logging out ends that session, and a new login works" {
  with_server(() => {
    tara = hire(school.log_in("meera"), "tara", Duties { transcribes: true })
    expect tara.post("/logout", "").status() == 204
    expect tara.get("/books").status() == 401
    expect school.log_in("tara").get("/books").status() == 200
  })
}
