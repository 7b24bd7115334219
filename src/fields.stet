// The routes for the farm's fields.
import error
import json { Json }
import server/http { Created, Reply, Request, Response }
import server/verbs { Verbs }
import ./access { Worker }
import ./names { Name }
import ./paging { Page, Wanted }
import ./state { database, Field }

pub fn add_routes(edit router: http.Router<Text>) {
  router.write("POST /fields", add)
  router.read("GET /fields", list)
}

data NewField is Json { name: Name }
data FieldView is Json { id: Text, name: Text }

// Applicators may add a field too, so that a missing one never keeps a spray out of the log.
fn add(caller: Worker, request: Request, new: NewField) -> Response {
  database.write(request, caller, (state, tx) => {
    id = tx.new_id()
    field = Field { name: new.name }
    if state.fields.has_conflict(id, field) {
      fail error.conflict("a field already has that name", code: "name_taken")
    }

    state.fields.insert(id, field)
    tx.allow_when_full()
    Created(FieldView { id, name: new.name }).respond()
  })
}

fn list(_: Worker, request: Request, wanted: Wanted) -> Page<FieldView> {
  database.read(request, state => {
    page = state.fields.all()
      .page(wanted.from, wanted.limit, (id, field) => { FieldView { id, name: field.name } })

    Page { items: page.items, next: page.next }
  })
}
