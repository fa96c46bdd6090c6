// The school's staff and their duties, which a coordinator manages.
import error
import json { Json }
import server/http { Created, Reply, Request, Response, SignedIn, Staff }
import server/members { Member }
import server/verbs { Verbs }
import ../duties { Duties }
import ../state { database, State }

pub fn add_routes(edit router: http.Router<Text>) {
  router.read("GET /people", list)
  router.write("PUT /people/:id/access", set_access)

  // allow(mass-assignment): a coordinator sets every one of a person's duties
  router.write("PUT /people/:id/duties", set_duties)

  // These hash a password, so they get a longer time limit.
  router.with(members.slow, group => {
    // allow(mass-assignment): as above
    group.write("POST /people", add)
    group.write("PUT /people/:id/password", reset_password)
  })
}

data PersonView is Json { id: Text, name: Text, is_active: Bool, duties: Duties }

fn view(state: State, member: Member) -> PersonView {
  PersonView {
    id: member.id,
    name: member.name,
    is_active: not member.disabled,
    duties: state.duties_of(member.id),
  }
}

data People is Json { people: List<PersonView> }

fn list(_: SignedIn<Text>, request: Request) -> People {
  everyone = database.members().list().items
  database.read(request, state => People { people: everyone.map(member => view(state, member)) })
}

data NewPerson is Json { name: Text, password: Text, duties: Duties }

fn add(caller: Staff<Text>, request: Request, new: NewPerson) -> Response {
  password = members.hash_password(new.password, database)
  database.write(request, caller, (state, tx) => {
    member = members.add_account(edit tx, new.name, password, database).to_member()
    state.duties.put(member.id, new.duties)
    Created(view(state, member)).respond()
  })
}

fn set_duties(caller: Staff<Text>, request: Request, id: Str, new: Duties) -> Response {
  database.write(request, caller, (state, tx) => {
    member = error.found(tx.members.get(id))
    state.duties.put(member.id, new)
    http.json_of(200, view(state, member))
  })
}

data Access is Json { is_active: Bool }

// Accounts are disabled and never removed, so that someone who comes back is still known as the
// transcriber of their chapters.
fn set_access(caller: Staff<Text>, request: Request, id: Str, access: Access) -> Response {
  database.write(request, caller, (_, tx) => {
    if access.is_active {
      members.enable(edit tx, id, members.as_staff(caller), database)
    } else {
      members.disable(edit tx, id, members.as_staff(caller), database)
    }

    http.empty(204)
  })
}

data Reset is Json { password: Text }

fn reset_password(caller: Staff<Text>, request: Request, id: Str, reset: Reset) -> Response {
  password = members.hash_password(reset.password, database)
  database.write(request, caller, (_, tx) => {
    members.set_password(edit tx, id, password, members.as_staff(caller), database)
    http.empty(204)
  })
}
