// The routes for delegations.
import json { Json }
import server/http { Created, Reply, Response, SignedIn, Staff }
import server/verbs { Verbs }
import ../prefix { Length, Prefix }
import ../state { Delegation, Paging, Terms, database, viewer_for }
import ./pages { Listing, listing }

pub fn add_routes(edit router: http.Router<Text>) {
  router.write("POST /delegations", add_grant)
  router.read("GET /delegations", list)
  router.read("GET /delegations/:id", show)
}

data DelegationView is Json {
  id: Text,
  holder: Text,
  prefix: Prefix,
  max_length: Length,
  granted_by: Text,
  granted_at: Moment,
}

fn view(id: Str, delegation: Delegation) -> DelegationView {
  Delegation { holder, prefix, max_length, granted } = delegation
  DelegationView { id, holder, prefix, max_length, granted_by: granted.by, granted_at: granted.at }
}

fn add_grant(operator: Staff<Text>, request: http.Request, terms: Terms) -> Response {
  database.write(request, operator, (state, tx) => {
    (id, delegation) = state.grant(edit tx, terms)
    Created(view(id, delegation)).respond()
  })
}

fn list(caller: SignedIn<Text>, request: http.Request, paging: Paging) -> Listing<DelegationView> {
  database.read(request, state => listing(state.list_delegations(viewer_for(caller), paging), view))
}

fn show(caller: SignedIn<Text>, id: Str) -> DelegationView {
  view(id, database.state().delegation(viewer_for(caller), id))
}
