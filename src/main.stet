// The route announcement approver. routes/ has the API, state.stet has the data, and rules.stet has
// the rules that every change follows. room.stet explains how memory is kept free for revocations.
// NOTES.md lists what must always hold.

import codec
import cores
import settings
import system
import server/auth
import server/config
import server/http
import server/saved_state
import ./crowding
import ./leftovers { Ledger, Leftovers }
import ./routes/customers
import ./routes/delegations
import ./routes/permits
import ./routes/requests
import ./routes/roas
import ./state { customer_role, database, operator_role }

fn add_routes(edit router: http.Router<Text>) {
  customers.add_routes(edit router)
  delegations.add_routes(edit router)
  permits.add_routes(edit router)
  requests.add_routes(edit router)
  roas.add_routes(edit router)
  router.health("/healthz", () => true)
}

// An operator's token comes from a setting, and a customer's was issued by an operator.
fn sign_in(operators: config.Tokens, request: http.SignInRequest) -> auth.SignIn<Text> {
  if auth.verify_token(request.bearer(), operators) is some(operator) {
    return auth.by_proof(operator, operator_role)
  }

  auth.by_hash(request.bearer(), hash => {
    id = database.state().customer_with_token(codec.hex(hash)) else return :unknown
    :found(id, customer_role)
  })
}

pub fn main() {
  system.private_file_modes()
  host = settings.host("HOST") else "127.0.0.1"
  port = settings.port("PORT") else 8080
  operators = config.tokens_from_env("OPERATOR_TOKENS")
  http_config = http.Config {
    max_body: crowding.max_body,
    max_header_bytes: crowding.max_header_bytes,
    max_connections: crowding.max_connections(),
    staff_role: operator_role,
    logged_params: ["id"],
  }

  // Check the settings first, since opening the data may upgrade it, and that can't be undone.
  http_config.validate(host)
  with saved_state.Store = database.open(), Leftovers = Ledger.new() {
    cores.each(config.core_count(port), _ => {
      http.serve(
        host,
        port,
        http_config,
        request => sign_in(operators, request),
        http.coded_errors,
        add_routes,
        store: database.upkeep(),
      )
    })
  }
}
