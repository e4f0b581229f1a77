// The customers, and the tokens that they sign in with.
part of state

pub type CustomerName = Text
  where not it.is_blank() and it.char_count() <= 200, "must have 1 to 200 characters"

// Only a token's SHA-256 hash is stored, in hex.
pub data Customer { name: CustomerName, token_hash: Text }

pub data CustomerIndexes { token_hash: store.Index<Text> }

pub CustomerIndexes is store.Indexes<Text, Customer> {
  fn add_keys(edit self, _id: Text, customer: Customer) {
    @token_hash.add_unique(customer.token_hash)
  }
}

// Returns the new customer's id.
pub fn State.add_customer(edit self, edit tx: Tx, take customer: Customer) -> Text {
  id = tx.new_id()
  @customers.insert(id, customer)
  id
}

// Returns the id of the customer whose token has this hash.
pub fn State.customer_with_token(self, token_hash: Str) -> Text? {
  (id, _) = try @customers.find(it => it.token_hash, token_hash)
  id
}

// The customer's old token stops working.
pub fn State.replace_token(edit self, id: Str, token_hash: Str) -> Customer {
  customer = Customer { ..error.found(@customers.get(id)), token_hash }
  @customers.put(id, customer)
  customer
}
