// Who is calling. Students don't sign in, dispatchers send a token from the server's settings, and
// buses send a key that a dispatcher issued.
import codec
import error
import server/auth
import server/config
import server/http
import server/saved_state
import server/verbs
import ./state { database }

pub const bus_role = 0
pub const dispatcher_role = 1

// Buses and dispatchers share one set of caller ids, so this keeps their names apart.
pub const bus_prefix = "bus:"

pub fn sign_in(dispatchers: config.Tokens, request: http.SignInRequest) -> auth.SignIn<Text> {
  // Nobody is signed in as a dispatcher without a token from the server's settings.
  claim if succeeds and result is :known(caller) and caller.role >= dispatcher_role {
    auth.verify_token returned some(_)
  }

  if auth.verify_token(request.bearer(), dispatchers) is some(proof) {
    return auth.by_proof(proof, dispatcher_role)
  }

  auth.by_hash(request.bearer(), hash => {
    (bus, _) = database.state().buses.find(it => it.hash, codec.hex(hash)) else return :unknown
    :found("{bus_prefix}{bus}", bus_role)
  })
}

// A caller who signed in with a bus's key.
pub check Bus { pub caller: http.SignedIn<Text> }

pub Bus is verbs.Caller<Text> {
  checks = ["bus"]
  fn admit(take by: http.SignedIn<Text>, _given: (), edit _tx: verbs.NoDatabase) -> Bus {
    if by.role != bus_role { fail error.forbidden() }
    Bus { caller: by }
  }
}

// The bus that a change is made for. The rules in state.stet go by the change's own caller, and
// their proofs don't know that it's the handler's, so each change asks for itself.
pub fn posting_bus(tx: saved_state.Tx) -> Text {
  if tx.role != bus_role { fail error.forbidden() }
  tx.user_id.strip_prefix(bus_prefix) else panic("sign_in gives a bus its prefix")
}

pub fn check_dispatcher(tx: saved_state.Tx) {
  if tx.role != dispatcher_role { fail error.forbidden() }
}
