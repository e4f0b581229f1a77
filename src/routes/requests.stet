// The routes for requests to announce a prefix.
import json { Json }
import server/http { Created, Reply, Response, SignedIn }
import server/verbs { Verbs }
import ../prefix { Prefix }
import ../state { Paging, RouteRequest, database, viewer_for }
import ./pages { Listing, listing }

pub fn add_routes(edit router: http.Router<Text>) {
  router.write("POST /delegations/:id/requests", add)
  router.read("GET /requests", list)
  router.read("GET /requests/:id", show)
}

data RequestView {
  id: Text,
  customer: Text,
  delegation: Text,
  prefix: Prefix,
  requested_at: Moment,
}

RequestView is Json { writes_null = true }

fn view(id: Str, request: RouteRequest) -> RequestView {
  RouteRequest { customer, delegation, prefix, requested_at } = request
  RequestView { id, customer, delegation, prefix, requested_at }
}

data NewRequest is Json { prefix: Prefix }

fn add(caller: SignedIn<Text>, request: http.Request, id: Str, new: NewRequest) -> Response {
  database.write(request, caller, (state, tx) => {
    (request_id, made) = state.ask(edit tx, id, new.prefix)
    Created(view(request_id, made)).respond()
  })
}

fn list(caller: SignedIn<Text>, request: http.Request, paging: Paging) -> Listing<RequestView> {
  database.read(request, state => listing(state.list_requests(viewer_for(caller), paging), view))
}

fn show(caller: SignedIn<Text>, id: Str) -> RequestView {
  view(id, database.state().request(viewer_for(caller), id))
}
