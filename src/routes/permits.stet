// The routes for permits to use an origin.
import json { Json }
import server/http { Created, Reply, Response, SignedIn, Staff }
import server/verbs { Verbs }
import ../state { Origin, Paging, Permit, Stamp, database, viewer_for }
import ./pages { list_options, listing, send_page }
import ./writes { revocation_options, write_addition, write_revocation }

pub fn add_routes(edit router: http.Router<Text>) {
  router.write("POST /customers/:id/permits", add)
  router.with(list_options, group => group.stream("GET /permits", list))
  router.read("GET /permits/:id", show)
  router.with(revocation_options, group => group.write("POST /permits/:id/revoke", revoke))
}

type Status = live | revoked

data PermitView {
  id: Text,
  customer: Text,
  origin: Origin,
  status: Status,
  granted: Stamp,
  revocation: Stamp?,
}

PermitView is Json { writes_null = true }

fn view(id: Str, permit: Permit) -> PermitView {
  Permit { customer, origin, granted, revocation } = permit
  status: Status = if permit.is_live() { :live } else { :revoked }
  PermitView { id, customer, origin, status, granted, revocation }
}

data NewPermit is Json { origin: Origin }

fn add(operator: Staff<Text>, request: http.Request, id: Str, new: NewPermit) -> Response {
  write_addition(request, operator, (state, tx) => {
    permit_id = tx.new_id()
    Created(view(permit_id, state.add_permit(tx, permit_id, customer: id, new.origin))).respond()
  })
}

fn revoke(operator: Staff<Text>, request: http.Request, id: Str) -> Response {
  write_revocation(request, operator, (state, tx) => {
    http.json_of(200, view(id, state.revoke_permit(tx, id)))
  })
}

fn list(caller: SignedIn<Text>, edit out: http.Stream, request: http.Request, paging: Paging) {
  send_page(edit out, request, caller.role, state => {
    listing(state.list_permits(viewer_for(caller), paging), view)
  })
}

fn show(caller: SignedIn<Text>, id: Str) -> PermitView {
  view(id, database.state().permit(viewer_for(caller), id))
}
