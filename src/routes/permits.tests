import server/scenarios
import ../scenes {
  Account, Permitted, column, created, operator, permit, refusal, set_up_permits, with_server,
}

with scenarios

test "only an operator permits an origin, and once for each customer" {
  with_server(() => {
    acme = set_up_permits().acme
    expect refusal(permit(acme, 64500)) == "409 already_permitted"
    expect refusal(permit(Account { ..acme, id: "nobody" }, 64500)) == "404 not_found"
    expect acme.client.post("/customers/{acme.id}/permits", `{"origin":64501}`).status() == 403

    reply = operator("otto").post("/customers/{acme.id}/permits", `{"origin":64501}`)
    expect reply.text_at("customer") == acme.id and reply.json_at("origin") == "64501"
    expect reply.text_at("status") == "live" and reply.json_at("revocation") == "null"
    expect reply.text_at("granted.by") == "otto"
    expect reply.text_at("granted.at").starts_with("2027-03-01T09:00")
    expect acme.client.get("/permits/{created(reply)}").body == reply.body
  })
}

test "an origin is a whole number in range, and isn't reserved" {
  with_server(() => {
    acme = set_up_permits().acme
    for origin in [1, 23455, 23457, 64512, 65534, 65536, 4294967294] {
      _ = created(permit(acme, origin))
    }

    for origin in [
      "0",
      "-1",
      "23456",
      "65535",
      "4294967295",
      "64500.5",
      `"AS64502"`,
      `"7"`,
      "null",
    ] {
      reply = operator().post("/customers/{acme.id}/permits", `{"origin":` + origin + `}`)
      expect reply.status() == 400
    }
  })
}

test "a customer sees only its own permits, oldest first" {
  with_server(() => {
    Permitted { birch, p, q, r, s, .. } = set_up_permits()
    expect column(birch.client.get("/permits"), "id") == [r, s]
    expect column(operator().get("/permits"), "id") == [p, q, r, s]
    cursor = birch.client.get("/permits?limit=1").text_at("next")
    expect column(birch.client.get("/permits?from={cursor}"), "id") == [s]

    hidden = birch.client.get("/permits/{p}")
    expect hidden.status() == 404 and hidden.body == birch.client.get("/permits/nothing").body
    expect operator().get("/permits/{p}").int_at("origin") == 64500
  })
}
