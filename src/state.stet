// The stored data, and the rules that every change to it has to follow.
part access, customers, delegations, quotas, requests, revocation

import error
import json { Json }
import server/http
import server/saved_state { Tx }
import server/store
import ./prefix { Length, Position, Prefix }
import ./refusal { Refusal }

pub type State {
  customers: store.Table<Text, Customer, store.InMemory, CustomerIndexes> = store.Table(),
  delegations: store.Table<Text, Delegation, store.InMemory, DelegationIndexes> = store.Table(),
  requests: store.Table<Text, RouteRequest, store.InMemory, RequestIndexes> = store.Table(),
}

pub State is store.Tables

pub const database = saved_state.Database<State>.new()

pub State is saved_state.Stored {
  // A token may be replaced while a request that used it is still running.
  fn check_caller(self, user: saved_state.AppUser, _now: Moment) {
    hash = user.key_hash else return
    if @customer_with_token(hash) != some(user.id) { fail error.new(401, code: "token_replaced") }
  }

  fn rules(before: State, after: State, edit tx: Tx) {
    // A new table won't compile until it's listed here.
    State { customers, delegations, requests } = after

    by_operator = customers.all_changes(before.customers, (_, _, _) => is_operator(tx.role))
    tx.guard_rule("only an operator adds or changes a customer", by_operator)

    by_lender = delegations.all_changes(before.delegations, (_, was, now) => {
      if was is none and now is some(loan) { before.may_lend(tx, loan) } else { true }
    })

    tx.guard_rule("nobody lends what they don't hold", by_lender)

    in_order = requests.all_changes(before.requests, (_, was, now) => may_follow(tx, was, now))
    tx.guard_rule("a customer makes a request, and an operator decides it once", in_order)

    guard_quotas(before, after, edit tx)
  }
}

fn State.may_lend(self, tx: Tx, loan: Delegation) -> Bool {
  parent_id = loan.parent else return is_operator(tx.role)
  @delegations.get(parent_id) is some(parent)
    and parent.holder == tx.user_id
    and loan.granted.by == tx.user_id
    and parent.prefix.contains(loan.prefix)
}

fn may_follow(tx: Tx, was: RouteRequest?, now: RouteRequest?) -> Bool {
  request = now else return false
  earlier = was else return request.customer == tx.user_id and request.status() is :pending
  is_decided = earlier.status() is :pending
    and request == RouteRequest { ..earlier, decision: request.decision }
  is_withdrawn = earlier.is_open()
    and request == RouteRequest { ..earlier, withdrawal: request.withdrawal }
  request == earlier or (is_operator(tx.role) and (is_decided or is_withdrawn))
}
