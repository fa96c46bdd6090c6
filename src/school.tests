// Helpers for scenes, which run the real server on a simulated network, disk and clock.
import json
import server/scenarios { TestClient, anonymous, as_user }
import ./duties { Duties }
import ./main

pub fn with_server(scene: fn()) {
  settings: List<Text> = ["COORDINATOR_NAME=meera", "COORDINATOR_PASSWORD=meera password"]
  scenarios.run(main.main, settings: settings, scene)
}

pub fn log_in(name: Str) -> TestClient {
  as_user(name)
    .with_login(anonymous().post("/login", "name={name}&password={name}+password", :form))
}

pub fn new_person(name: Str, duties: Duties) -> Text {
  json.object().put("name", name).put("password", "{name} password").put("duties", duties).finish()
}

pub fn hire(coordinator: TestClient, name: Str, duties: Duties) -> TestClient {
  expect coordinator.post("/people", new_person(name, duties)).status() == 201
  log_in(name)
}

pub fn id_of(client: TestClient, name: Str) -> Text {
  listing = json.parse(client.get("/people").body)
  for person in listing.at("people").items() {
    if person.at("name").text() == name { return person.at("id").text() }
  }

  panic("nobody has that name")
}
