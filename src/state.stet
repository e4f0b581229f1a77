// The stored data. The parts hold its rows and its changes, and rules.stet has what they follow.
part access
part amendment
part customers
part delegations
part lineage
part overlaps
part permits
part privacy
part quotas
part requests
part revocation
part roas
part rules
part trespass
part validity

import addr { Addr }
import error
import json { Json }
import server/http
import server/saved_state { Tx }
import server/store
import ./prefix {
  Length, Position, Prefix, pieces_follow_their_block, pieces_are_between_keys, keys_are_distinct,
}
import ./refusal { Refusal }

pub type State {
  customers: store.Table<Text, Customer, store.InMemory, CustomerIndexes> = store.Table(),
  delegations: store.Table<Text, Delegation, store.InMemory, DelegationIndexes> = store.Table(),
  requests: store.Table<Text, RouteRequest, store.InMemory, RequestIndexes> = store.Table(),
  permits: store.Table<Text, Permit, store.InMemory, PermitIndexes> = store.Table(),
}

pub State is store.Tables

// The type of `State.requests`. That spells it out, as the record in saved/ does.
pub type Requests = store.Table<Text, RouteRequest, store.InMemory, RequestIndexes>

// Some of a table's rows, in the order of one of its indexes.
type Walk<Row: Copy + Owned, Key: store.SavedKey> =
  store.Iter<Text, Row, store.InMemory, store.ByIndex<Key>>

pub const database = saved_state.Database<State>.new()
