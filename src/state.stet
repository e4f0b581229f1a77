// The stored data, and the rules that every change to it has to follow.
part access, customers, delegations, quotas, requests, revocation, rules

import error
import json { Json }
import server/http
import server/saved_state { Tx }
import server/store
import ./prefix { Length, Position, Prefix }
import ./refusal { Refusal }

pub type State {
  customers: store.Table<Text, Customer, store.InMemory, CustomerIndexes> = store.Table(),
  delegations: store.Table<Text, Delegation, store.InMemory, DelegationIndexes> = store.Table(),
  requests: store.Table<Text, RouteRequest, store.InMemory, RequestIndexes> = store.Table(),
}

pub State is store.Tables

pub const database = saved_state.Database<State>.new()

pub State is saved_state.Stored {
  // A token may be replaced while a request that used it is still running.
  fn check_caller(self, user: saved_state.AppUser, _now: Moment) {
    hash = user.key_hash else return
    if @customer_with_token(hash) != some(user.id) { fail error.new(401, code: "token_replaced") }
  }

  fn rules(before: State, after: State, edit tx: Tx) {
    // A new table won't compile until it's listed here.
    guard_rules(before, after, edit tx)
    guard_quotas(before, after, edit tx)
  }
}
