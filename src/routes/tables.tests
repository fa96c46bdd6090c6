import server/scenarios
import ../duties { Duties }
import ../samples { english_table, hindi_table }
import ../school { hire, log_in, with_server }

with scenarios

test "a table's version goes up when its symbols change" {
  with_server(() => {
    meera = log_in("meera")
    expect meera.put("/tables/hindi", english_table).int_at("version") == 1
    expect meera.put("/tables/hindi", hindi_table).int_at("version") == 2
    expect meera.put("/tables/hindi", hindi_table).int_at("version") == 2

    tara = hire(meera, "tara", Duties { transcribes: true })
    expect tara.get("/tables").text_at("tables.0.name") == "hindi"
    expect tara.get("/tables/hindi").text_at("symbols.0.print") == "अ"
    expect tara.get("/tables/tamil").status() == 404
    expect tara.put("/tables/hindi", english_table).status() == 403
  })
}

test "a table's name has up to 64 small letters, digits and hyphens" {
  with_server(() => {
    meera = log_in("meera")
    allowed: List<Text> = ["a".repeat(64), "tamil-2"]
    refused: List<Text> = ["Tamil", "hindi_2", "a".repeat(65)]
    for name in allowed {
      expect meera.put("/tables/{name}", english_table).status() == 200
    }

    for name in refused {
      expect meera.put("/tables/{name}", english_table).status() == 404
    }

    listing = json.parse(meera.get("/tables").body)
    expect listing.at("tables").items().map(it => it.at("name").text()) == allowed
  })
}

test "a table is refused if it's ambiguous, or has a symbol that reads as nothing" {
  with_server(() => {
    meera = log_in("meera")
    for symbol in [
      `{"braille":"⠁","print":"b"}`,
      `{"braille":"⠼","print":""}`,
      `{"braille":"⠼","print":"\u200d"}`,
      `{"braille":"","print":"b"}`,
    ] {
      body = `{"symbols":[{"braille":"⠁","print":"a"},` + symbol + "]}"
      expect meera.put("/tables/english", body).status() == 400
    }
  })
}
