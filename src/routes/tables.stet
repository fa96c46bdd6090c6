// The school's symbol tables.
import error
import json { Json }
import server/http { Request, Response, SignedIn, Staff }
import server/verbs { Verbs }
import ../state { database }
import ../symbols { find_clash, Symbol, SymbolTable, TableName }

pub fn add_routes(edit router: http.Router<Text>) {
  router.read("GET /tables", list)
  router.read("GET /tables/:name", show)
  router.with(http.Options { max_body: 1 << 20 }, group => {
    // allow(mass-assignment): a coordinator sets every field of a symbol
    group.write("PUT /tables/:name", save)
  })
}

data Summary is Json { name: Text, version: Int, symbol_count: Int }

fn summarize(name: Str, saved: SymbolTable) -> Summary {
  Summary { name, version: saved.version, symbol_count: saved.symbols.size }
}

data Tables is Json { tables: List<Summary> }

fn list(_: SignedIn<Text>, request: Request) -> Tables {
  database.read(request, state => {
    Tables { tables: state.tables.all().map(row => summarize(row.key(), row.value())) }
  })
}

data TableView is Json { name: Text, version: Int, symbols: List<Symbol> }

fn show(_: SignedIn<Text>, request: Request, name: TableName) -> TableView {
  saved = database.read(request, state => error.found(state.tables.get(name)))
  TableView { name, version: saved.version, symbols: saved.symbols }
}

type Symbols = List<Symbol> where it.size <= 10_000, "may have up to 10,000 symbols"
data NewTable is Json { symbols: Symbols }

fn save(caller: Staff<Text>, request: Request, name: TableName, new: NewTable) -> Response {
  if find_clash(new.symbols) is some(at) {
    fail error.bad_request(
      "Symbol {at + 1} has the same cells as an earlier one, and applies in the same place.",
      code: "clashing_symbols",
    )
  }

  database.write(request, caller, (state, _) => {
    version = match state.tables.get(name) {
      none => 1
      some(current) => if current.symbols == new.symbols {
        current.version
      } else {
        current.version + 1
      }
    }

    saved = SymbolTable { version, symbols: new.symbols }
    state.tables.put(name, saved)
    http.json_of(200, summarize(name, saved))
  })
}
