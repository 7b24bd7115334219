// Who is calling. The owner's token is a setting, and the others are issued by managers.
import codec
import keys { Keys }
import settings
import server/auth
import server/http
import ./state { database, Role }

// A handler takes one of these first, to say who may call it.
pub type Worker = http.SignedIn<Text>
pub type Manager = http.Staff<Text>

pub fn read_owner_token() -> keys.Key {
  token = Keys.get("OWNER_TOKEN") else fail settings.invalid("OWNER_TOKEN", "is required")
  if not keys.has_min_size(token, 16) {
    fail settings.invalid("OWNER_TOKEN", "needs at least 16 bytes")
  }

  token
}

pub fn sign_in(request: http.SignInRequest, owner_token: keys.Key) -> auth.SignIn<Text> {
  owner = auth.verify_key("owner", request.bearer(), owner_token) catch e {
    return auth.key_unavailable(e)
  }

  if owner is not none { return auth.by_proof(owner, Role.manager.rank) }

  auth.by_hash(request.bearer(), hash => {
    (id, person) =
      database.state().people.find(it => it.token_hash, codec.hex(hash)) else return :unknown
    :found(id, person.role.rank)
  })
}
