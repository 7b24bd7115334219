// The routes for the farm's fields.
import json { Json }
import server/http { Created, Reply, Request, Response }
import server/verbs { Verbs }
import ./access { Worker }
import ./names { VisibleName }
import ./paging { Page, Wanted }
import ./state { database, Field, State }

pub fn add_routes(edit router: http.Router<Text>) {
  router.write("POST /fields", add)
  router.read("GET /fields", list)
}

data NewField is Json { name: VisibleName }
data FieldView is Json { id: Text, name: Text }
data Taken is Json { error: Text = "name_taken", message: Text, existing: FieldView }

// Of older fields that are twins, this prefers the one that's spaced as the name is.
fn named_like(state: State, name: Str) -> (Text, Field)? {
  claim if result is some((id, field)) {
    state.fields.row(id) == field and names.look_alike(field.name, name)
  }

  claim every id: Text {
    if state.fields.row(id) is some(field) and names.look_alike(field.name, name) {
      result is not none
    }
  }

  if state.fields.find(it => it.name, names.key_of(name)) is some(found) { return found }
  for row in state.fields.all_with_key(it => it.bare_name, names.bare_key_of(name)) {
    return (row.key(), row.value())
  }

  none
}

// Applicators may add a field too, so that a missing one never keeps a spray out of the log.
fn add(caller: Worker, request: Request, new: NewField) -> Response {
  database.write(request, caller, (state, tx) => {
    if named_like(state, new.name) is some((id, field)) {
      existing = FieldView { id, name: field.name }
      taken = Taken { message: "a field already has that name", existing }
      return http.json(409, json.encode(taken))
    }

    id = tx.new_id()
    state.fields.insert(id, Field { name: new.name })
    tx.allow_when_full()
    Created(FieldView { id, name: new.name }).respond()
  })
}

fn list(_: Worker, request: Request, wanted: Wanted) -> Page<FieldView> {
  database.read(request, state => {
    wanted.page_of(state.fields.all(), (id, field) => FieldView { id, name: field.name })
  })
}
