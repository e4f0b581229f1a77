// The routes for delegations.
import json { Json }
import server/http { Created, Reply, Response, SignedIn, Staff }
import server/verbs { Verbs }
import ../prefix { Length, Prefix }
import ../state { Delegation, Paging, Revocation, Stamp, Terms, database, viewer_for }
import ./pages { list_options, listing, send_page }
import ./writes {
  amendment_options, revocation_options, write_addition, write_amendment, write_revocation,
}

pub fn add_routes(edit router: http.Router<Text>) {
  router.write("POST /delegations", add_grant)
  router.write("POST /delegations/:id/loans", add_loan)
  router.with(list_options, group => group.stream("GET /delegations", list))
  router.read("GET /delegations/:id", show)
  router.with(revocation_options, group => group.write("POST /delegations/:id/revoke", revoke))
  router.with(amendment_options, group => {
    group.write("POST /delegations/:id/max_length", set_max_length)
  })
}

type Status = live | revoked

data DelegationView {
  id: Text,
  holder: Text,
  prefix: Prefix,
  max_length: Length,
  longest_allowed: Length,
  parent: Text?,
  status: Status,
  granted: Stamp,
  amended: Stamp?,
  revocation: Revocation?,
}

DelegationView is Json { writes_null = true }

fn view(id: Str, delegation: Delegation) -> DelegationView {
  DelegationView {
    id,
    holder: delegation.holder,
    prefix: delegation.prefix,
    max_length: delegation.max_length,
    longest_allowed: delegation.longest_allowed,
    parent: delegation.parent,
    status: if delegation.is_live() { :live } else { :revoked },
    granted: delegation.granted,
    amended: delegation.amended,
    revocation: delegation.revocation,
  }
}

fn add_grant(operator: Staff<Text>, request: http.Request, terms: Terms) -> Response {
  write_addition(request, operator, (state, tx) => {
    id = tx.new_id()
    Created(view(id, state.grant(tx, id, terms))).respond()
  })
}

fn add_loan(caller: SignedIn<Text>, request: http.Request, id: Str, terms: Terms) -> Response {
  write_addition(request, caller, (state, tx) => {
    loan_id = tx.new_id()
    Created(view(loan_id, state.lend(tx, loan_id, parent_id: id, terms))).respond()
  })
}

data Amendment is Json { max_length: Length }

fn set_max_length(
  operator: Staff<Text>,
  request: http.Request,
  id: Str,
  new: Amendment,
) -> Response {
  write_amendment(request, operator, (state, tx) => {
    was = state.delegation(viewer_for(http.caller_of_staff(operator)), id).max_length
    amended = state.set_max_length(tx, id, new.max_length)
    if amended.max_length != was {
      tx.log_after_commit("max_length saved: {amended.max_length} on {id} by {tx.user_id}")
    }

    http.json_of(200, view(id, amended))
  })
}

fn revoke(operator: Staff<Text>, request: http.Request, id: Str) -> Response {
  write_revocation(request, operator, (state, tx) => {
    http.json_of(200, view(id, state.revoke(tx, id)))
  })
}

fn list(caller: SignedIn<Text>, edit out: http.Stream, request: http.Request, paging: Paging) {
  send_page(edit out, request, caller.role, state => {
    listing(state.list_delegations(viewer_for(caller), paging), view)
  })
}

fn show(caller: SignedIn<Text>, id: Str) -> DelegationView {
  view(id, database.state().delegation(viewer_for(caller), id))
}
