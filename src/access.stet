// Who is calling. Students don't sign in, and dispatchers send a token from the server's settings.
import server/auth
import server/config
import server/http

pub const dispatcher_role = 1

pub fn sign_in(dispatchers: config.Tokens, request: http.SignInRequest) -> auth.SignIn<Text> {
  auth.by_proof(auth.verify_token(request.bearer(), dispatchers), dispatcher_role)
}
