// Customers' requests to announce a prefix.
part of state

pub data RouteRequest {
  customer: Text,
  delegation: Text,  // The one that it was made under.
  prefix: Prefix,
  requested_at: Moment,
}

pub data RequestIndexes {
  customer: store.Index<Text>,
  open_prefix: store.Index<(Text, Position, Int)>,
}

pub RequestIndexes is store.Indexes<Text, RouteRequest> {
  fn add_keys(edit self, _id: Text, request: RouteRequest) {
    RouteRequest { customer, prefix, .. } = request
    @customer.add(customer)

    // It's only unique for each customer, or a refusal would tell one of another's request.
    @open_prefix.add_unique((customer, prefix.start(), prefix.length()))
  }
}

// Makes the caller's request, and returns it with its id.
pub fn State.ask(edit self, edit tx: Tx, delegation: Str, prefix: Prefix) -> (Text, RouteRequest) {
  _ = @authority(delegation, tx.user_id, prefix)
  id = tx.new_id()
  request = RouteRequest { customer: tx.user_id, delegation, prefix, requested_at: tx.now }
  if @requests.has_conflict(id, request) { fail Refusal.already_requested.error() }
  @requests.insert(id, request)
  (id, request)
}
