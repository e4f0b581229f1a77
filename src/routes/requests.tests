import json
import server/scenarios { kill, start, wait }
import ../sample { Sample, set_up_sample, strict_loan, two_origins_each }
import ../scenes {
  add_customer, announced, column, created, decide, grant, operator, refusal, revoke_delegation,
  revoke_permit, terms, with_server, withdraw_as,
}

with scenarios

test "a request lies wholly inside a delegation that the customer holds" {
  with_server(() => {
    (ann, bo) = (add_customer("ann"), add_customer("bo"))
    block = created(grant(ann, "10.1.0.0/16", 24))
    for prefix in ["10.1.0.0/16", "10.1.0.0/24", "10.1.255.0/24"] {
      expect ann.ask(block, prefix).text_at("prefix") == prefix
    }

    for prefix in ["10.0.0.0/15", "10.0.255.0/24", "10.2.0.0/24", "::ffff:10.1.0.0/112"] {
      expect refusal(ann.ask(block, prefix)) == "422 outside_delegation"
    }

    expect ann.ask(block, "10.1.0.1/24").status() == 400
    expect refusal(bo.ask(block, "10.1.2.0/24")) == "404 not_held"
    by_operator =
      operator().post("/delegations/{block}/requests", `{"prefix":"10.1.2.0/24","origin":64500}`)
    expect refusal(by_operator) == "404 not_held"
  })
}

test "a request with an unknown or repeated field is refused, and isn't stored" {
  with_server(() => {
    Sample { acme, birch, top, .. } = set_up_sample()
    path: Text = "/delegations/{top}/requests"
    for_birch =
      json.object().put("prefix", "198.18.1.0/24").put("origin", 64500).put("customer", birch.id)
    unknown = acme.client.post(path, for_birch.finish())
    expect refusal(unknown) == "400 unknown_name" and unknown.text_at("field") == "customer"

    repeated =
      acme.client.post(path, `{"prefix":"198.18.1.0/24","prefix":"198.18.2.0/24","origin":64500}`)
    expect refusal(repeated) == "400 bad_request" and repeated.text_at("field") == "prefix"
    expect operator().get("/requests").body == `{"items":[],"next":null}`
  })
}

test "a request respects the maximum length of every delegation above it" {
  with_server(() => {
    (ann, bo, cy) = (add_customer("ann"), add_customer("bo"), add_customer("cy"))
    (a, b, c) = each((48, 64, 64), (64, 48, 64), (64, 64, 48))
    top = created(grant(ann, "2001:db8::/32", a))
    middle = created(ann.lend(top, bo, "2001:db8::/36", b))
    bottom = created(bo.lend(middle, cy, "2001:db8::/40", c))
    expect refusal(cy.ask(bottom, "2001:db8::/49")) == "422 too_long"
    expect cy.ask(bottom, "2001:db8::/48").status() == 201
  })
}

test "a customer can't ask twice for a prefix, however it's spelled" {
  with_server(() => {
    ann = add_customer("ann")
    block = created(grant(ann, "2001:db8::/32", 48))
    _ = created(ann.ask(block, "2001:db8::/48"))
    expect refusal(ann.ask(block, "2001:DB8:0::/48")) == "409 already_requested"
  })
}

test "a lender and its borrower don't see each other's requests, even for the same addresses" {
  with_server(() => {
    (ann, bo) = (add_customer("ann"), add_customer("bo"))
    top = created(grant(ann, "10.0.0.0/8", 24))
    piece = created(ann.lend(top, bo, "10.1.0.0/16", 24))
    bos = created(bo.ask(piece, "10.1.0.0/16"))
    anns = created(ann.ask(top, "10.0.0.0/15"))

    for (client, own, other) in [(ann.client, anns, bos), (bo.client, bos, anns)] {
      expect client.get("/requests/{own}").status() == 200
      expect client.get("/requests/{other}").body == client.get("/requests/nothing").body
      listed = client.get("/requests")
      expect listed.int_at("items.size") == 1 and listed.text_at("items.0.id") == own
    }

    expect operator().get("/requests").int_at("items.size") == 2
  })
}

test "only an operator decides a request, and only once" {
  with_server(() => {
    (verb, verdict) = each(("approve", "approved"), ("reject", "rejected"))
    ann = add_customer("ann")
    id = created(ann.ask(created(grant(ann, "10.0.0.0/8", 24)), "10.1.0.0/16"))
    expect ann.client.post("/requests/{id}/{verb}", "").status() == 403
    expect decide("nothing", verb).status() == 404
    expect ann.client.get("/requests/{id}").text_at("status") == "pending"

    decided = decide(id, verb)
    expect decided.text_at("status") == verdict and decided.text_at("decision.by") == "olga"
    for again in ["approve", "reject"] { expect refusal(decide(id, again)) == "409 not_pending" }
    expect ann.client.get("/requests/{id}").body == decided.body
  })
}

test "the record names each operator who acted, and when" {
  with_server(() => {
    (first, second) = each(("olga", "otto"), ("otto", "olga"))
    ann = add_customer("ann")
    block = created(operator(first).post("/delegations", terms(ann, "10.0.0.0/8", 24)))
    wait(1h)
    id = created(ann.ask(block, "10.1.0.0/16"))
    wait(1h)
    _ = operator(second).post("/requests/{id}/approve", "")
    wait(1h)
    _ = operator(first).post("/delegations/{block}/revoke", "")

    (delegation, request) =
      (ann.client.get("/delegations/{block}"), ann.client.get("/requests/{id}"))
    expect request.text_at("requested_at").starts_with("2027-03-01T10:00")
    for (reply, field, who, hour) in [
      (delegation, "granted", first, "09"),
      (request, "decision", second, "11"),
      (request, "withdrawal", first, "12"),
      (delegation, "revocation", first, "12"),
    ] {
      expect reply.text_at("{field}.by") == who
      expect reply.text_at("{field}.at").starts_with("2027-03-01T{hour}:00")
    }
  })
}

test "a rejected prefix can be asked for again, and an announced one can't" {
  with_server(() => {
    ann = add_customer("ann")
    block = created(grant(ann, "10.0.0.0/8", 24))
    _ = decide(created(ann.ask(block, "10.1.0.0/16")), "reject")
    _ = ann.announce(block, "10.1.0.0/16")
    expect refusal(ann.ask(block, "10.1.0.0/16")) == "409 already_requested"
  })
}

test "operators read the approved prefixes in the order of their addresses" {
  with_server(() => {
    ann = add_customer("ann")
    (v4, v6) = (created(grant(ann, "10.0.0.0/8", 24)), created(grant(ann, "::/0", 48)))
    _ = ann.announce(v6, "::/8")
    for prefix in ["10.10.0.0/24", "10.10.0.0/16", "10.9.0.0/16"] { _ = ann.announce(v4, prefix) }

    _ = decide(created(ann.ask(v4, "10.1.0.0/16")), "reject")
    _ = created(ann.ask(v4, "10.2.0.0/16"))
    expect announced() == ["10.9.0.0/16", "10.10.0.0/16", "10.10.0.0/24", "::/8"]
    expect ann.client.get("/announcements").status() == 403

    cursor = operator().get("/announcements?limit=3").text_at("next")
    expect column(operator().get("/announcements?from={cursor}"), "prefix") == ["::/8"]
  })
}

test "requests are listed by status" {
  with_server(() => {
    (ann, bo) = (add_customer("ann"), add_customer("bo"))
    block = created(grant(ann, "10.0.0.0/8", 24))
    bos = created(bo.ask(created(grant(bo, "11.0.0.0/8", 24)), "11.0.0.0/8"))
    (first, second) =
      (created(ann.ask(block, "10.1.0.0/16")), created(ann.ask(block, "10.2.0.0/16")))
    _ = decide(first, "reject")

    expect column(operator().get("/requests?status=pending"), "id") == [bos, second]
    expect column(ann.client.get("/requests?status=pending"), "id") == [second]
    expect column(ann.client.get("/requests?status=rejected"), "id") == [first]
    expect ann.client.get("/requests?status=lost").status() == 400
  })
}

// ## What a lender has lent

test "a lender may announce around a loan, but not inside it until it's revoked" {
  with_server(() => {
    Sample { acme, birch, top, piece, .. } = set_up_sample(strict_loan)
    if each(false, true) { _ = birch.announce(piece, "198.18.16.0/20") }
    for prefix in ["198.18.16.0/20", "198.18.17.0/24", "198.18.31.0/24"] {
      expect refusal(acme.ask(top, prefix)) == "409 lent_onward"
    }

    expect refusal(acme.ask(top, "198.18.17.0/25")) == "422 too_long"
    expect refusal(birch.ask(top, "198.18.17.0/24")) == "404 not_held"
    for prefix in ["198.18.0.0/16", "198.18.0.0/19", "198.18.15.0/24", "198.18.32.0/24"] {
      _ = acme.announce(top, prefix)
    }

    _ = revoke_delegation(piece)
    _ = created(acme.ask(top, "198.18.17.0/24"))
  })
}

test "a customer who lends to itself asks under the loan" {
  with_server(() => {
    Sample { acme, top, .. } = set_up_sample(strict_loan)
    kept = created(acme.lend(top, acme, "198.18.64.0/20", 24))
    expect refusal(acme.ask(top, "198.18.65.0/24")) == "409 lent_onward"
    _ = created(acme.ask(kept, "198.18.65.0/24"))
    expect refusal(acme.ask(top, "198.18.65.0/24")) == "409 already_requested"

    // This begins where the loan does, but covers it.
    _ = acme.announce(top, "198.18.64.0/19")
  })
}

// ## Withdrawing one announcement

test "a withdrawal ends one announcement, whose prefix can be asked for again" {
  with_server(() => {
    Sample { birch, piece, .. } = set_up_sample(strict_loan)
    (caller, name) = each((operator(), "olga"), (birch.client, birch.id[..]))
    _ = birch.announce(piece, "198.18.16.0/20")
    id = birch.announce(piece, "198.18.16.0/22")
    decision = operator().get("/requests/{id}").json_at("decision")

    reply = withdraw_as(caller, id)
    expect reply.status() == 200 and reply.text_at("status") == "withdrawn"
    expect reply.json_at("decision") == decision and reply.text_at("withdrawal.by") == name
    expect reply.json_at("withdrawal.delegation") == "null"
    expect announced() == ["198.18.16.0/20"]
    expect operator().get("/delegations/{piece}").text_at("status") == "live"
    expect refusal(withdraw_as(caller, id)) == "409 not_announced"

    _ = created(birch.ask(piece, "198.18.16.0/22"))
    expect birch.client.get("/requests/{id}").body == reply.body
  })
}

test "only an announcement can be withdrawn, and another customer's is as good as unknown" {
  with_server(() => {
    Sample { acme, birch, piece, .. } = set_up_sample(strict_loan)
    live = birch.announce(piece, "198.18.16.0/22")
    pending = created(birch.ask(piece, "198.18.20.0/22"))
    rejected = created(birch.ask(piece, "198.18.24.0/22"))
    withdrawn = birch.announce(piece, "198.18.28.0/22")
    _ = decide(rejected, "reject")
    _ = withdraw_as(birch.client, withdrawn)
    before = operator().get("/requests")
    expect column(before, "status") == ["approved", "pending", "rejected", "withdrawn"]

    unknown = withdraw_as(acme.client, "nothing")
    expect refusal(unknown) == "404 not_found"
    expect refusal(withdraw_as(operator(), "nothing")) == "404 not_found"
    for id in [live, pending, rejected, withdrawn] {
      reply = withdraw_as(acme.client, id)
      expect reply.status() == 404 and reply.body == unknown.body
    }

    for id in [pending, rejected, withdrawn] {
      for caller in [birch.client, operator()] {
        expect refusal(withdraw_as(caller, id)) == "409 not_announced"
      }
    }

    expect operator().get("/requests").body == before.body
  })
}

test "a withdrawal's record outlasts a revocation and a kill" {
  with_server(() => {
    Sample { birch, top, piece, .. } = set_up_sample(strict_loan)
    (first, second) =
      (birch.announce(piece, "198.18.16.0/22"), birch.announce(piece, "198.18.20.0/22"))
    wait(1h)
    _ = withdraw_as(birch.client, first)
    wait(1h)
    expect revoke_delegation(top).status() == 200
    kill()
    start([])

    for (id, who, hour, delegation) in [
      (first, birch.id[..], "10", "null"),
      (second, "olga", "11", "\"{top}\""),
    ] {
      shown = birch.client.get("/requests/{id}")
      expect shown.text_at("withdrawal.by") == who
      expect shown.text_at("withdrawal.at").starts_with("2027-03-01T{hour}:00")
      expect shown.json_at("withdrawal.delegation") == delegation
    }

    expect refusal(withdraw_as(birch.client, second)) == "409 not_announced"
  })
}

// ## Origins

test "a request needs an origin that its own customer has a permit for" {
  with_server(() => {
    Sample { acme, birch, top, piece, .. } = set_up_sample(two_origins_each)
    for rest in ["", `,"origin":null`, `,"origin":0`, `,"origin":23456`, `,"origin":"64501"`] {
      body = `{"prefix":"198.18.16.0/22"` + rest + `}`
      expect birch.client.post("/delegations/{piece}/requests", body).status() == 400
    }

    lenders = birch.ask(piece, "198.18.16.0/22", 64500)
    expect refusal(lenders) == "422 origin_not_permitted"
    expect birch.ask(piece, "198.18.16.0/22", 64999).body == lenders.body

    expect birch.ask(piece, "198.18.16.0/22", 64501).json_at("origin") == "64501"
    expect refusal(birch.ask(piece, "198.18.16.0/22", 64501)) == "409 already_requested"
    _ = created(birch.ask(piece, "198.18.16.0/22", 64510))

    expect refusal(birch.ask(piece, "198.18.16.0/25", 64999)) == "422 too_long"
    for origin in [64510, 64999] {
      expect refusal(acme.ask(top, "198.18.17.0/24", origin)) == "409 lent_onward"
    }
  })
}

test "one prefix's origins are listed in order, and withdrawn separately" {
  with_server(() => {
    Sample { acme, birch, top, .. } = set_up_sample(two_origins_each)
    higher = acme.announce(top, "198.18.33.0/24", 64510)
    lower = acme.announce(top, "198.18.33.0/24", 64500)
    expect column(operator().get("/announcements"), "id") == [lower, higher]
    first = operator().get("/announcements?limit=1")
    second = operator().get("/announcements?limit=1&from={first.text_at("next")}")
    expect column(first, "id") == [lower] and column(second, "id") == [higher]
    expect second.json_at("next") == "null"

    withdrawn = withdraw_as(acme.client, lower)
    expect withdrawn.json_at("withdrawal.delegation") == "null"
    expect withdrawn.json_at("withdrawal.permit") == "null"
    expect column(operator().get("/announcements"), "id") == [higher]
    expect refusal(acme.lend(top, birch, "198.18.32.0/20", 24)) == "409 in_use"
    expect revoke_permit(acme.permits[64510]).status() == 200
    _ = created(acme.lend(top, birch, "198.18.32.0/20", 24))
  })
}
