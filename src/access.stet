// Who is calling.
import keys { Keys }
import settings
import server/auth
import server/http

pub fn read_owner_token() -> keys.Key {
  token = Keys.get("OWNER_TOKEN") else fail settings.invalid("OWNER_TOKEN", "is required")
  if not keys.has_min_size(token, 16) {
    fail settings.invalid("OWNER_TOKEN", "needs at least 16 bytes")
  }

  token
}

pub fn sign_in(request: http.SignInRequest, owner_token: keys.Key) -> auth.SignIn<Text> {
  owner = auth.verify_key("owner", request.bearer(), owner_token) catch e {
    return auth.key_unavailable(e)
  }

  auth.by_proof(owner, 0)
}
