import server/scenarios { kill, start, wait }
import ../sample { Sample, set_up_sample, two_origins_each }
import ../scenes {
  Account, column, created, decide, operator, permit, refusal, revoke_delegation, revoke_permit,
  with_server,
}

with scenarios

test "only an operator permits an origin, and once for each customer" {
  with_server(() => {
    acme = set_up_sample(two_origins_each).acme
    expect refusal(permit(acme, 64500)) == "409 already_permitted"
    expect refusal(permit(Account { ..acme, id: "nobody" }, 64500)) == "404 not_found"
    expect acme.client.post("/customers/{acme.id}/permits", `{"origin":64501}`).status() == 403

    reply = operator("otto").post("/customers/{acme.id}/permits", `{"origin":64501}`)
    expect reply.text_at("customer") == acme.id and reply.json_at("origin") == "64501"
    expect reply.text_at("status") == "live" and reply.json_at("revocation") == "null"
    expect reply.text_at("granted.by") == "otto"
    expect reply.text_at("granted.at").starts_with("2027-03-01T09:00")
    expect acme.client.get("/permits/{created(reply)}").body == reply.body
  })
}

test "an origin is a whole number in range, and isn't reserved" {
  with_server(() => {
    acme = set_up_sample(two_origins_each).acme
    for origin in [1, 23455, 23457, 64512, 65534, 65536, 4294967294] {
      _ = created(permit(acme, origin))
    }

    for origin in [
      "0",
      "-1",
      "23456",
      "65535",
      "4294967295",
      "64500.5",
      `"AS64502"`,
      `"7"`,
      "null",
    ] {
      reply = operator().post("/customers/{acme.id}/permits", `{"origin":` + origin + `}`)
      expect reply.status() == 400
    }
  })
}

test "a customer sees only its own permits, oldest first" {
  with_server(() => {
    Sample { acme, birch, .. } = set_up_sample(two_origins_each)
    (acme_ids, birch_ids) = (acme.permits.values(), birch.permits.values())
    expect column(birch.client.get("/permits"), "id") == birch_ids
    expect column(operator().get("/permits"), "id") == acme_ids + birch_ids
    cursor = birch.client.get("/permits?limit=1").text_at("next")
    expect column(birch.client.get("/permits?from={cursor}"), "id") == [birch_ids[1]]

    hidden = birch.client.get("/permits/{acme_ids[0]}")
    expect hidden.status() == 404 and hidden.body == birch.client.get("/permits/nothing").body
    expect operator().get("/permits/{acme_ids[0]}").int_at("origin") == 64500
  })
}

test "only an operator revokes a permit, and the record says who did for good" {
  with_server(() => {
    acme = set_up_sample(two_origins_each).acme
    id = acme.permits[64500]
    granted = operator().get("/permits/{id}").json_at("granted")
    expect acme.client.post("/permits/{id}/revoke", "").status() == 403
    expect refusal(revoke_permit("nothing")) == "404 not_found"

    wait(1h)
    reply = operator("otto").post("/permits/{id}/revoke", "")
    expect reply.status() == 200 and reply.text_at("status") == "revoked"
    expect reply.json_at("granted") == granted and reply.text_at("revocation.by") == "otto"
    expect reply.text_at("revocation.at").starts_with("2027-03-01T10:00")

    _ = created(permit(acme, 64500))
    expect refusal(revoke_permit(id)) == "409 revoked"
    expect acme.client.get("/permits/{id}").body == reply.body
  })
}

test "revoking a permit withdraws its requests under every grant, and nothing else" {
  with_server(() => {
    Sample { acme, birch, top, top_v6, piece } = set_up_sample(two_origins_each)
    revoked = acme.permits[64510]
    live = acme.announce(top, "198.18.1.0/24", 64510)
    rejected = created(acme.ask(top, "198.18.2.0/24", 64510))
    _ = decide(rejected, "reject")
    pending = created(acme.ask(top_v6, "2001:db8:1::/48", 64510))
    borrowers = birch.announce(piece, "198.18.16.0/20", 64510)
    other = acme.announce(top, "198.18.1.0/24", 64500)
    spared = [rejected, borrowers, other].map(id => "/requests/{id}")
      + ["/permits/{birch.permits[64510]}", "/delegations"]
    before = spared.map(path => operator().get(path).body)
    decisions = [live, pending].map(id => operator().get("/requests/{id}").json_at("decision"))

    expect revoke_permit(revoked).status() == 200
    kill()
    start([])
    for at, id in [live, pending] {
      shown = operator().get("/requests/{id}")
      expect shown.text_at("status") == "withdrawn" and shown.json_at("decision") == decisions[at]
      expect shown.text_at("withdrawal.by") == "olga"
        and shown.text_at("withdrawal.permit") == revoked
      expect shown.json_at("withdrawal.delegation") == "null"
    }

    expect spared.map(path => operator().get(path).body) == before
    expect refusal(revoke_permit(revoked)) == "409 revoked"
    expect refusal(acme.ask(top, "198.18.1.0/24", 64510)) == "422 origin_not_permitted"

    requests = operator().get("/requests")
    expect created(permit(acme, 64510)) != revoked
    expect operator().get("/requests").body == requests.body

    expect revoke_delegation(top).status() == 200
    expect operator().get("/requests/{live}").body == requests.json_at("items.0")
    ended = operator().get("/requests/{other}")
    expect ended.text_at("withdrawal.delegation") == top
    expect ended.json_at("withdrawal.permit") == "null"
    expect operator().get("/permits/{acme.permits[64500]}").text_at("status") == "live"
  })
}
