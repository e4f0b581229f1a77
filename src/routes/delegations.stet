// The routes for delegations.
import json { Json }
import server/http { Created, Reply, Response, SignedIn, Staff }
import server/verbs { Verbs }
import ../prefix { Length, Prefix }
import ../queues { Queue }
import ../state { Delegation, Paging, Revocation, Stamp, Terms, database, viewer_for }
import ./pages { list_options, listing, send_page }
import ./writes { revocation_options, write_if_room, write_many_if_room, write_revocation }

pub fn add_routes(edit router: http.Router<Text>) {
  router.write("POST /delegations", add_grant)
  router.write("POST /delegations/:id/loans", add_loan)
  router.with(list_options, group => group.stream("GET /delegations", list))
  router.read("GET /delegations/:id", show)
  router.with(revocation_options, group => group.write("POST /delegations/:id/revoke", revoke))

  // It may change as many rows as a revocation, and has to wait for its turn first.
  options = http.Options { cpu: revocation_options.cpu, time_limit: 10m }
  router.with(options, group => group.write("POST /delegations/:id/max_length", set_max_length))
}

type Status = live | revoked

data DelegationView {
  id: Text,
  holder: Text,
  prefix: Prefix,
  max_length: Length,
  longest_allowed: Length,
  parent: Text?,
  status: Status,
  granted: Stamp,
  amended: Stamp?,
  revocation: Revocation?,
}

DelegationView is Json { writes_null = true }

fn view(id: Str, delegation: Delegation) -> DelegationView {
  DelegationView {
    id,
    holder: delegation.holder,
    prefix: delegation.prefix,
    max_length: delegation.max_length,
    longest_allowed: delegation.longest_allowed,
    parent: delegation.parent,
    status: if delegation.is_live() { :live } else { :revoked },
    granted: delegation.granted,
    amended: delegation.amended,
    revocation: delegation.revocation,
  }
}

fn add_grant(operator: Staff<Text>, request: http.Request, terms: Terms) -> Response {
  write_if_room(request, operator, (state, tx) => {
    id = tx.new_id()
    Created(view(id, state.grant(tx, id, terms))).respond()
  })
}

fn add_loan(caller: SignedIn<Text>, request: http.Request, id: Str, terms: Terms) -> Response {
  write_if_room(request, caller, (state, tx) => {
    loan_id = tx.new_id()
    Created(view(loan_id, state.lend(tx, loan_id, parent_id: id, terms))).respond()
  })
}

data Amendment is Json { max_length: Length }

fn set_max_length(
  operator: Staff<Text>,
  request: http.Request,
  id: Str,
  new: Amendment,
) -> Response {
  // Only one joins the queue of large changes, or a revocation could run out of time behind them.
  Queue.amendments.take_turn(() => {
    write_many_if_room(request, operator, (state, tx) => {
      was = state.delegation(viewer_for(http.caller_of_staff(operator)), id).max_length
      amended = state.set_max_length(tx, id, new.max_length)
      if amended.max_length != was {
        tx.log_after_commit("max_length saved: {amended.max_length} on {id} by {tx.user_id}")
      }

      http.json_of(200, view(id, amended))
    })
  })
}

fn revoke(operator: Staff<Text>, request: http.Request, id: Str) -> Response {
  write_revocation(request, operator, (state, tx) => {
    http.json_of(200, view(id, state.revoke(tx, id)))
  })
}

fn list(caller: SignedIn<Text>, edit out: http.Stream, request: http.Request, paging: Paging) {
  send_page(edit out, request, caller.role, state => {
    listing(state.list_delegations(viewer_for(caller), paging), view)
  })
}

fn show(caller: SignedIn<Text>, id: Str) -> DelegationView {
  view(id, database.state().delegation(viewer_for(caller), id))
}
