// Answering a write that may be a repeat. A repeat skips its change and gets the response that the
// change first gave, so a route whose reply tells of safety works that out again afterwards.
import json { Json }
import server/http { Response }

data Saved is Json { id: Text }

// Returns the response for a change that has added a row. It has nothing but the id, since the
// store keeps only short responses when memory is short.
pub fn created(id: Str) -> Response { http.json_of(201, Saved { id }) }

// Earlier builds put a spray's id inside `spray`.
data Stored is Json { id: Text?, spray: Saved? }

// Returns the id of the row that a change added, from the change's response.
pub fn id_in(saved: Response) -> Text {
  body = saved.bytes() else panic("a stored response has no secret")
  stored = json.decode<Stored>(body) catch _ { panic("a stored response is JSON") }
  stored.id else stored.spray?.id else panic("a stored response has an id")
}

// Returns the reply that was worked out after a change, marked as a repeat's if the change was one.
pub fn mark(saved: Response, take reply: Response) -> Response {
  claim result.status == (old reply).status

  if not saved.is_repeat { return reply }

  // `as_repeat` adds this header only to a 2xx, but a dispatch that's now refused is saved too.
  if reply.status < 300 { reply.as_repeat() } else { reply.header("x-already-done", "1") }
}
