// The routes by which managers issue and revoke tokens.
import codec
import error
import json { Json }
import server/auth
import server/http { Created, Reply, Request, Response }
import server/verbs { Verbs }
import ./access { Manager, Worker }
import ./names { Name }
import ./paging { Page, Wanted }
import ./state { database, Person, Role }

pub fn add_routes(edit router: http.Router<Text>) {
  router.write("POST /people", add)
  router.read("GET /people", list)
  router.write("DELETE /people/:id/token", revoke)
}

data NewPerson is Json { name: Name, role: Role }
data PersonView is Json { id: Text, name: Text, role: Role, has_token: Bool }

fn view(id: Str, person: Person) -> PersonView {
  PersonView { id, name: person.name, role: person.role, has_token: person.token_hash is not none }
}

// The token is shown once, and only its hash is kept.
fn add(caller: Manager, request: Request, new: NewPerson) -> Response {
  token = auth.new_token()
  person = Person { name: new.name, role: new.role, token_hash: codec.hex(token.hash) }
  response = database.write(request, caller, (state, tx) => {
    id = tx.new_id()
    state.people.insert(id, person)
    Created(view(id, person)).respond()
  })

  response.with_token("token", token)
}

fn list(_: Worker, request: Request, wanted: Wanted) -> Page<PersonView> {
  database.read(request, state => {
    wanted.page_of(state.people.all(), (id, person) => view(id, person))
  })
}

fn revoke(caller: Manager, request: Request, id: Str) -> Response {
  database.write(request, caller, (state, _) => {
    if not state.people.update(id, person => { person.token_hash = none }) {
      fail error.not_found()
    }

    http.empty(204)
  })
}
