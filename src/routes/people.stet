// The school's staff and their duties, which a coordinator manages.
import json { Json }
import server/http { Created, Reply, Request, Response, Staff }
import server/members { Member }
import server/verbs { Verbs }
import ../duties { Duties }
import ../state { database, State }

pub fn add_routes(edit router: http.Router<Text>) {
  // allow(mass-assignment): a coordinator sets every one of a person's duties
  router.with(members.slow, group => group.write("POST /people", add))
}

data PersonView is Json { id: Text, name: Text, is_active: Bool, duties: Duties }

fn view(state: State, member: Member) -> PersonView {
  PersonView {
    id: member.id,
    name: member.name,
    is_active: not member.disabled,
    duties: state.duties_of(member.id),
  }
}

data NewPerson is Json { name: Text, password: Text, duties: Duties }

fn add(caller: Staff<Text>, request: Request, new: NewPerson) -> Response {
  password = members.hash_password(new.password, database)
  database.write(request, caller, (state, tx) => {
    member = members.add_account(edit tx, new.name, password, database).to_member()
    state.duties.put(member.id, new.duties)
    Created(view(state, member)).respond()
  })
}
