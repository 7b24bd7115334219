// Has an applicator fill the built server's memory, and tries what has to work even then.
import exec
import json { Json }
import web
import ./largest { Saved }

const at = Moment.from_seconds(1_590_000_000)  // in May 2020

// The sprays are spread over these, so that their receipts take little memory.
const field_count = 1_000

data Hired is Json { id: Text, token: Text }

fn post(api: web.Client, path: Url, body: Str, headers: [(Str, Str)] = []) -> web.Response {
  request = web.Request { method: "POST", headers, body: :bytes("application/json", body) }
  :response(response) = api.send(path, request) else panic("the server didn't answer")
  response
}

// Logs the largest sprays until one is refused for lack of room. Some are repeated on the way,
// since the store keeps only short responses once memory is half full.
fn fill(api: web.Client, fields: [Text]) {
  spray = largest.spray(at)
  for i in 0..50_000 {
    path: Url = "/fields/{fields[i % fields.size]}/sprays"
    key = "spray-{i}"
    first = post(api, path, spray, [("idempotency-key", key)])
    if first.status == 507 { return }
    if first.status != 201 { panic("a spray got {first.status}") }
    if i % 100 == 0 and post(api, path, spray, [("idempotency-key", key)]).body != first.body {
      panic("a repeated spray didn't get its receipt")
    }
  }

  panic("memory never ran short")
}

fn main() {
  var server = largest.start(memory: "128M")
  owner = largest.client()
  largest.enter_labels(owner)
  hired = owner.post_json<Hired>("/people", `{"name":"Al","role":"applicator"}`)
  al = largest.client_with(hired.token)
  fields = List.filled_by(field_count, i => {
    al.post_json<Saved>("/fields", json.object().put("name", "Field {i}").finish()).id
  })

  fill(al, fields)
  if exec.stop(server, :term, 10s) is not :exited(0) { panic("the server didn't stop cleanly") }
}
