import server/scenarios { kill, start, wait }
import ../scenes {
  Account, Permitted, column, created, decide, operator, permit, refusal, revoke_delegation,
  revoke_permit, set_up_permits, with_server,
}

with scenarios

test "only an operator permits an origin, and once for each customer" {
  with_server(() => {
    acme = set_up_permits().acme
    expect refusal(permit(acme, 64500)) == "409 already_permitted"
    expect refusal(permit(Account { ..acme, id: "nobody" }, 64500)) == "404 not_found"
    expect acme.client.post("/customers/{acme.id}/permits", `{"origin":64501}`).status() == 403

    reply = operator("otto").post("/customers/{acme.id}/permits", `{"origin":64501}`)
    expect reply.text_at("customer") == acme.id and reply.json_at("origin") == "64501"
    expect reply.text_at("status") == "live" and reply.json_at("revocation") == "null"
    expect reply.text_at("granted.by") == "otto"
    expect reply.text_at("granted.at").starts_with("2027-03-01T09:00")
    expect acme.client.get("/permits/{created(reply)}").body == reply.body
  })
}

test "an origin is a whole number in range, and isn't reserved" {
  with_server(() => {
    acme = set_up_permits().acme
    for origin in [1, 23455, 23457, 64512, 65534, 65536, 4294967294] {
      _ = created(permit(acme, origin))
    }

    for origin in [
      "0",
      "-1",
      "23456",
      "65535",
      "4294967295",
      "64500.5",
      `"AS64502"`,
      `"7"`,
      "null",
    ] {
      reply = operator().post("/customers/{acme.id}/permits", `{"origin":` + origin + `}`)
      expect reply.status() == 400
    }
  })
}

test "a customer sees only its own permits, oldest first" {
  with_server(() => {
    Permitted { birch, p, q, r, s, .. } = set_up_permits()
    expect column(birch.client.get("/permits"), "id") == [r, s]
    expect column(operator().get("/permits"), "id") == [p, q, r, s]
    cursor = birch.client.get("/permits?limit=1").text_at("next")
    expect column(birch.client.get("/permits?from={cursor}"), "id") == [s]

    hidden = birch.client.get("/permits/{p}")
    expect hidden.status() == 404 and hidden.body == birch.client.get("/permits/nothing").body
    expect operator().get("/permits/{p}").int_at("origin") == 64500
  })
}

test "only an operator revokes a permit, and the record says who did for good" {
  with_server(() => {
    Permitted { acme, p, .. } = set_up_permits()
    granted = operator().get("/permits/{p}").json_at("granted")
    expect acme.client.post("/permits/{p}/revoke", "").status() == 403
    expect refusal(revoke_permit("nothing")) == "404 not_found"

    wait(1h)
    reply = operator("otto").post("/permits/{p}/revoke", "")
    expect reply.status() == 200 and reply.text_at("status") == "revoked"
    expect reply.json_at("granted") == granted and reply.text_at("revocation.by") == "otto"
    expect reply.text_at("revocation.at").starts_with("2027-03-01T10:00")

    _ = created(permit(acme, 64500))
    expect refusal(revoke_permit(p)) == "409 revoked"
    expect acme.client.get("/permits/{p}").body == reply.body
  })
}

test "revoking a permit withdraws its requests under every grant, and nothing else" {
  with_server(() => {
    Permitted { acme, birch, top, top_v6, piece, p, q, s, .. } = set_up_permits()
    live = acme.announce(top, "198.18.1.0/24", 64510)
    rejected = created(acme.ask(top, "198.18.2.0/24", 64510))
    _ = decide(rejected, "reject")
    pending = created(acme.ask(top_v6, "2001:db8:1::/48", 64510))
    borrowers = birch.announce(piece, "198.18.16.0/20", 64510)
    other = acme.announce(top, "198.18.1.0/24", 64500)
    spared =
      [rejected, borrowers, other].map(id => "/requests/{id}") + ["/permits/{s}", "/delegations"]
    before = spared.map(path => operator().get(path).body)
    decisions = [live, pending].map(id => operator().get("/requests/{id}").json_at("decision"))

    expect revoke_permit(q).status() == 200
    kill()
    start([])
    for at, id in [live, pending] {
      shown = operator().get("/requests/{id}")
      expect shown.text_at("status") == "withdrawn" and shown.json_at("decision") == decisions[at]
      expect shown.text_at("withdrawal.by") == "olga" and shown.text_at("withdrawal.permit") == q
      expect shown.json_at("withdrawal.delegation") == "null"
    }

    expect spared.map(path => operator().get(path).body) == before
    expect refusal(revoke_permit(q)) == "409 revoked"
    expect refusal(acme.ask(top, "198.18.1.0/24", 64510)) == "422 origin_not_permitted"

    requests = operator().get("/requests")
    expect created(permit(acme, 64510)) != q
    expect operator().get("/requests").body == requests.body

    expect revoke_delegation(top).status() == 200
    expect operator().get("/requests/{live}").body == requests.json_at("items.0")
    ended = operator().get("/requests/{other}")
    expect ended.text_at("withdrawal.delegation") == top
    expect ended.json_at("withdrawal.permit") == "null"
    expect operator().get("/permits/{p}").text_at("status") == "live"
  })
}
