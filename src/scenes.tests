// Steps that the scenario tests share. They run the real server on a simulated network and disk.
import json
import server/scenarios { TestClient, as_user }
import ./main

const operator_token = "olga-0123456789abcdef"

pub fn with_server(scene: fn()) {
  scenarios.run(main.main, settings: ["OPERATOR_TOKENS=olga:{operator_token}"], scene)
}

pub fn operator() -> TestClient {
  as_user("olga").with_header("authorization", "Bearer {operator_token}")
}

pub data Account { id: Text, client: TestClient }

pub fn add_customer(name: Str) -> Account {
  reply = operator().post("/customers", json.object().put("name", name).finish())
  expect reply.status() == 201
  Account { id: reply.text_at("id"), client: as_user(name).with_login(reply) }
}
