// The routes for requests to announce a prefix.
import json { Json }
import server/http { Created, Reply, Response, SignedIn, Staff }
import server/verbs { Verbs }
import ../prefix { Prefix }
import ../state { Decision, Origin, Paging, RouteRequest, Status, Withdrawal, database, viewer_for }
import ./pages { list_options, listing, send_page }
import ./writes { write_addition, write_ending, write_withdrawal }

pub fn add_routes(edit router: http.Router<Text>) {
  router.write("POST /delegations/:id/requests", add)
  router.with(list_options, group => group.stream("GET /requests", list))
  router.read("GET /requests/:id", show)
  router.write("POST /requests/:id/approve", approve)
  router.write("POST /requests/:id/reject", reject)
  router.write("POST /requests/:id/withdraw", withdraw)
  router.with(list_options, group => group.stream("GET /announcements", list_announcements))
}

data RequestView {
  id: Text,
  customer: Text,
  delegation: Text,
  prefix: Prefix,
  origin: Origin?,
  status: Status,
  requested_at: Moment,
  decision: Decision?,
  withdrawal: Withdrawal?,
}

RequestView is Json { writes_null = true }

fn view(id: Str, request: RouteRequest) -> RequestView {
  RouteRequest { customer, delegation, prefix, origin, requested_at, decision, withdrawal, .. } =
    request
  status = request.status()
  RequestView {
    id,
    customer,
    delegation,
    prefix,
    origin,
    status,
    requested_at,
    decision,
    withdrawal,
  }
}

data NewRequest is Json { prefix: Prefix, origin: Origin }

fn add(caller: SignedIn<Text>, request: http.Request, id: Str, new: NewRequest) -> Response {
  write_addition(request, caller, (state, tx) => {
    request_id = tx.new_id()
    asked = state.ask(tx, request_id, delegation: id, new.prefix, new.origin)
    Created(view(request_id, asked)).respond()
  })
}

data Filter is http.Query { status: Status? }

fn list(
  caller: SignedIn<Text>,
  edit out: http.Stream,
  request: http.Request,
  filter: Filter,
  paging: Paging,
) {
  send_page(edit out, request, caller.role, state => {
    listing(state.list_requests(viewer_for(caller), filter.status, paging), view)
  })
}

fn show(caller: SignedIn<Text>, id: Str) -> RequestView {
  view(id, database.state().request(viewer_for(caller), id))
}

fn approve(operator: Staff<Text>, request: http.Request, id: Str) -> Response {
  write_addition(request, operator, (state, tx) => {
    http.json_of(200, view(id, state.decide(tx, id, :approved)))
  })
}

fn reject(operator: Staff<Text>, request: http.Request, id: Str) -> Response {
  write_ending(request, operator, (state, tx) => {
    http.json_of(200, view(id, state.decide(tx, id, :rejected)))
  })
}

fn withdraw(caller: SignedIn<Text>, request: http.Request, id: Str) -> Response {
  write_withdrawal(request, caller, (state, tx) => {
    http.json_of(200, view(id, state.withdraw(tx, id)))
  })
}

fn list_announcements(
  operator: Staff<Text>,
  edit out: http.Stream,
  request: http.Request,
  paging: Paging,
) {
  send_page(edit out, request, operator.role, state => {
    listing(state.list_announcements(operator, paging), view)
  })
}
