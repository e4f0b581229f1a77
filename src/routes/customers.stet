// The routes for customers and their tokens.
import codec
import json { Json }
import server/auth
import server/http { Created, Reply, Response, SignedIn, Staff }
import server/verbs { Verbs }
import ../state { Customer, CustomerName, Paging, database, viewer_for }
import ./pages { list_options, listing, send_page }
import ./writes { write_addition, write_ending }

pub fn add_routes(edit router: http.Router<Text>) {
  router.write("POST /customers", add)
  router.with(list_options, group => group.stream("GET /customers", list))
  router.write("POST /customers/:id/token", replace_token)
  router.read("GET /me", show_caller)
}

data CustomerView is Json { id: Text, name: Text }

fn view(id: Str, customer: Customer) -> CustomerView { CustomerView { id, name: customer.name } }

data NewCustomer is Json { name: CustomerName }

fn add(operator: Staff<Text>, request: http.Request, new: NewCustomer) -> Response {
  token = auth.new_token()
  write_addition(request, operator, (state, tx) => {
    customer = Customer { name: new.name, token_hash: codec.hex(token.hash) }
    id = state.add_customer(edit tx, customer)
    Created(view(id, customer)).respond().with_token("token", token)
  })
}

fn list(operator: Staff<Text>, edit out: http.Stream, request: http.Request, paging: Paging) {
  send_page(edit out, request, operator.role, state => {
    listing(state.list_customers(operator, paging), view)
  })
}

fn replace_token(operator: Staff<Text>, request: http.Request, id: Str) -> Response {
  token = auth.new_token()
  write_ending(request, operator, (state, _) => {
    customer = state.replace_token(id, codec.hex(token.hash))
    http.json_of(200, view(id, customer)).with_token("token", token)
  })
}

type Role = customer | operator
data CallerView is Json { id: Text, name: Text, role: Role }

fn show_caller(caller: SignedIn<Text>) -> CallerView {
  match database.state().own_account(viewer_for(caller)) {
    some(customer) => CallerView { id: caller.id, name: customer.name, role: :customer }
    none => CallerView { id: caller.id, name: caller.id, role: :operator }
  }
}
