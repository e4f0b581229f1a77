// The routes for customers and their tokens.
import codec
import json { Json }
import server/auth
import server/http { Created, Reply, Response, Staff }
import server/verbs { Verbs }
import ../state { Customer, CustomerName, database }

pub fn add_routes(edit router: http.Router<Text>) { router.write("POST /customers", add) }

data NewCustomer is Json { name: CustomerName }
data CustomerView is Json { id: Text, name: Text }

fn add(operator: Staff<Text>, request: http.Request, new: NewCustomer) -> Response {
  token = auth.new_token()
  database.write(request, operator, (state, tx) => {
    id = state.add_customer(edit tx, Customer { name: new.name, token_hash: codec.hex(token.hash) })
    Created(CustomerView { id, name: new.name }).respond().with_token("token", token)
  })
}
