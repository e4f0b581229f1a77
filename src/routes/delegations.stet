// The routes for delegations.
import json { Json }
import server/http { Created, Reply, Response, SignedIn, Staff }
import server/verbs { Verbs }
import ../prefix { Length, Prefix }
import ../state { Delegation, Paging, Stamp, Terms, database, viewer_for }
import ./pages { Listing, listing }

pub fn add_routes(edit router: http.Router<Text>) {
  router.write("POST /delegations", add_grant)
  router.write("POST /delegations/:id/loans", add_loan)
  router.read("GET /delegations", list)
  router.read("GET /delegations/:id", show)
}

data DelegationView {
  id: Text,
  holder: Text,
  prefix: Prefix,
  max_length: Length,
  longest_allowed: Length,
  parent: Text?,
  granted: Stamp,
}

DelegationView is Json { writes_null = true }

fn view(id: Str, delegation: Delegation) -> DelegationView {
  Delegation { holder, prefix, max_length, longest_allowed, parent, granted } = delegation
  DelegationView { id, holder, prefix, max_length, longest_allowed, parent, granted }
}

fn add_grant(operator: Staff<Text>, request: http.Request, terms: Terms) -> Response {
  database.write(request, operator, (state, tx) => {
    (id, delegation) = state.grant(edit tx, terms)
    Created(view(id, delegation)).respond()
  })
}

fn add_loan(caller: SignedIn<Text>, request: http.Request, id: Str, terms: Terms) -> Response {
  database.write(request, caller, (state, tx) => {
    (loan_id, loan) = state.lend(edit tx, id, terms)
    Created(view(loan_id, loan)).respond()
  })
}

fn list(caller: SignedIn<Text>, request: http.Request, paging: Paging) -> Listing<DelegationView> {
  database.read(request, state => listing(state.list_delegations(viewer_for(caller), paging), view))
}

fn show(caller: SignedIn<Text>, id: Str) -> DelegationView {
  view(id, database.state().delegation(viewer_for(caller), id))
}
