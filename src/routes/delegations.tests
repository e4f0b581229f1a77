import json
import random
import time
import server/scenarios { Checkpoint, checkpoint, kill, start, wait }
import ../sample { Sample, set_up_sample, strict_grants, strict_loan }
import ../scenes {
  Account, add_customer, amend, announced, column, created, decide, grant, operator, refusal,
  revoke_delegation, terms, with_key, with_server, withdraw_as,
}

with scenarios

test "an operator lends a block, which only they and its holder see" {
  with_server(() => {
    (ann, bo) = (add_customer("ann"), add_customer("bo"))
    expect ann.client.post("/delegations", terms(ann, "10.0.0.0/8", 24)).status() == 403
    id = created(grant(ann, "10.0.0.0/8", 24))

    for client in [ann.client, operator()] {
      shown = client.get("/delegations/{id}")
      expect shown.text_at("prefix") == "10.0.0.0/8" and shown.int_at("max_length") == 24
      expect shown.text_at("holder") == ann.id and shown.text_at("granted.by") == "olga"
      expect shown.json_at("amended") == "null"
      expect client.get("/delegations").json_at("items.0") == shown.body
    }

    expect bo.client.get("/delegations/{id}").status() == 404
    expect bo.client.get("/delegations").int_at("items.size") == 0
  })
}

test "a loan's terms have to make sense" {
  with_server(() => {
    ann = add_customer("ann")
    expect grant(ann, "10.0.0.1/8", 24).text_at("field") == "prefix"
    expect grant(ann, "10.0.0.0/8", 129).text_at("field") == "max_length"
    expect refusal(grant(ann, "10.0.0.0/8", 7)) == "422 bad_max_length"
    expect refusal(grant(ann, "10.0.0.0/8", 33)) == "422 bad_max_length"
    expect refusal(grant(Account { ..ann, id: "olga" }, "10.0.0.0/8", 8)) == "422 unknown_customer"
    expect grant(ann, "10.0.0.0/8", 8).status() == 201
    expect grant(ann, "::/0", 128).status() == 201
  })
}

test "the provider doesn't lend an address twice" {
  with_server(() => {
    (ann, bo) = (add_customer("ann"), add_customer("bo"))
    _ = created(grant(ann, "10.1.0.0/16", 24))
    for prefix in ["10.1.0.0/16", "10.1.0.0/17", "10.1.255.255/32", "10.0.0.0/15", "0.0.0.0/0"] {
      expect refusal(grant(bo, prefix, 32)) == "409 already_lent"
    }

    for prefix in ["10.0.255.255/32", "10.2.0.0/16"] {
      expect grant(bo, prefix, 32).status() == 201
    }
  })
}

test "a holder lends a piece onward, which its lender and its borrower see" {
  with_server(() => {
    (ann, bo, cy) = (add_customer("ann"), add_customer("bo"), add_customer("cy"))
    top = created(grant(ann, "10.0.0.0/8", 24))
    middle = created(ann.lend(top, bo, "10.1.0.0/16", 28))
    bottom = created(bo.lend(middle, cy, "10.1.0.0/20", 22))

    shown = bo.client.get("/delegations/{middle}")
    expect shown.text_at("parent") == top and shown.text_at("granted.by") == ann.id
    expect shown.int_at("max_length") == 28 and shown.int_at("longest_allowed") == 24
    expect cy.client.get("/delegations/{bottom}").int_at("longest_allowed") == 22

    expect ann.client.get("/delegations/{middle}").status() == 200
    expect ann.client.get("/delegations/{bottom}").status() == 404
    expect bo.client.get("/delegations/{top}").status() == 404
    counts = [ann, bo, cy].map(each => each.client.get("/delegations").int_at("items.size"))
    expect counts == [2, 2, 1]
  })
}

test "a loan is a smaller, unlent piece of what the lender holds" {
  with_server(() => {
    (ann, bo) = (add_customer("ann"), add_customer("bo"))
    top = created(grant(ann, "10.0.0.0/8", 24))
    middle = created(ann.lend(top, bo, "10.1.0.0/16", 32))

    expect refusal(bo.lend(top, bo, "10.2.0.0/16", 24)) == "404 not_held"
    expect refusal(ann.lend(middle, ann, "10.1.0.0/20", 24)) == "404 not_held"
    expect refusal(ann.lend("nothing", bo, "10.2.0.0/16", 24)) == "404 not_held"
    expect refusal(ann.lend(top, bo, "10.0.0.0/7", 24)) == "422 outside_delegation"
    expect refusal(ann.lend(top, bo, "10.0.0.0/8", 24)) == "422 not_smaller"
    expect refusal(ann.lend(top, bo, "10.1.1.0/24", 24)) == "409 already_lent"
    expect refusal(bo.lend(middle, ann, "10.1.1.0/25", 32)) == "422 too_long"
  })
}

test "a lender can't lend addresses that it has pending or announced" {
  with_server(() => {
    Sample { acme, birch, top, .. } = set_up_sample(strict_loan)
    _ = acme.announce(top, "198.18.0.0/16")
    id = created(acme.ask(top, "198.18.33.0/24"))
    for is_approved in [false, true] {
      if is_approved { expect decide(id, "approve").status() == 200 }
      for prefix in ["198.18.32.0/20", "198.18.33.0/24"] {
        expect refusal(acme.lend(top, birch, prefix, 24)) == "409 in_use"
      }
    }

    expect refusal(acme.lend(top, birch, "198.18.32.0/20", 19)) == "422 bad_max_length"
    expect refusal(acme.lend(top, Account { ..birch, id: "olga" }, "198.18.32.0/20", 24))
      == "422 unknown_customer"
    expect refusal(acme.lend(top, birch, "198.18.0.0/18", 24)) == "409 already_lent"
    expect refusal(birch.lend(top, birch, "198.18.32.0/20", 24)) == "404 not_held"
    _ = created(acme.lend(top, birch, "198.18.48.0/20", 24))

    expect withdraw_as(acme.client, id).status() == 200
    _ = created(acme.lend(top, birch, "198.18.32.0/20", 24))
  })
}

test "a request is in a loan's way up to its edges, and no further" {
  with_server(() => {
    (block, asked, lent, is_in_way) = each(
      ("0.0.0.0/0", "10.0.0.0/32", "10.0.0.0/8", true),
      ("0.0.0.0/0", "255.255.255.255/32", "128.0.0.0/1", true),
      ("0.0.0.0/0", "9.255.255.255/32", "10.0.0.0/8", false),
      ("0.0.0.0/0", "11.0.0.0/32", "10.0.0.0/8", false),
      ("0.0.0.0/0", "10.0.0.0/7", "10.0.0.0/8", false),
      ("::/0", "::ffff:ffff:ffff:ffff/128", "::/64", true),
      ("::/0", "ffff:ffff:ffff:ffff:ffff:ffff:ffff:ffff/128", "8000::/1", true),
      ("::/0", "0:0:0:1::/128", "::/64", false),
    )

    ann = add_customer("ann")
    longest = if block == "::/0" { 128 } else { 32 }
    top = created(grant(ann, block, longest))
    _ = created(ann.ask(top, asked))
    expect ann.lend(top, ann, lent, longest).status() == if is_in_way { 409 } else { 201 }
  })
}

test "revoking withdraws all that's beneath a delegation, and nothing else" {
  with_server(() => {
    (ann, bo, cy) = (add_customer("ann"), add_customer("bo"), add_customer("cy"))
    top = created(grant(ann, "10.0.0.0/8", 24))
    middle = created(ann.lend(top, bo, "10.1.0.0/16", 24))
    bottom = created(bo.lend(middle, cy, "10.1.0.0/20", 24))
    beside = created(ann.lend(top, bo, "10.2.0.0/16", 24))

    _ = bo.announce(middle, "10.1.0.0/16")
    live = cy.announce(bottom, "10.1.0.0/24")
    _ = created(cy.ask(bottom, "10.1.1.0/24"))
    _ = decide(created(cy.ask(bottom, "10.1.2.0/24")), "reject")

    // These don't depend on `middle`, though the first covers its addresses.
    _ = ann.announce(top, "10.0.0.0/15")
    _ = bo.announce(beside, "10.2.0.0/16")
    _ = created(bo.ask(beside, "10.2.1.0/24"))

    expect revoke_delegation(middle).text_at("status") == "revoked"
    expect announced() == ["10.0.0.0/15", "10.2.0.0/16"]
    expect column(operator().get("/delegations"), "status").join(" ") == "live revoked revoked live"
    expect column(operator().get("/requests"), "status").join(" ")
      == "withdrawn withdrawn withdrawn rejected approved approved pending"

    // The approval is still on record, beside what ended it.
    history = cy.client.get("/requests/{live}")
    expect history.text_at("decision.verdict") == "approved"
    expect history.text_at("withdrawal.delegation") == middle
  })
}

test "only an operator revokes, and a revoked delegation is of no more use" {
  with_server(() => {
    (ann, bo) = (add_customer("ann"), add_customer("bo"))
    top = created(grant(ann, "10.0.0.0/8", 24))
    piece = created(ann.lend(top, bo, "10.1.0.0/16", 24))
    pending = created(bo.ask(piece, "10.1.0.0/16"))
    expect ann.client.post("/delegations/{piece}/revoke", "").status() == 403
    expect revoke_delegation("nothing").status() == 404
    expect revoke_delegation(top).status() == 200

    expect refusal(decide(pending, "approve")) == "409 not_pending"
    expect refusal(bo.ask(piece, "10.1.0.0/24")) == "409 revoked"
    expect refusal(bo.lend(piece, ann, "10.1.0.0/24", 24)) == "409 revoked"
    expect refusal(revoke_delegation(piece)) == "409 revoked"
  })
}

test "revoked addresses can be lent again, which revives nothing" {
  with_server(() => {
    ann = add_customer("ann")
    first = created(grant(ann, "10.0.0.0/8", 24))
    _ = ann.announce(first, "10.1.0.0/16")
    _ = revoke_delegation(first)

    second = created(grant(ann, "10.0.0.0/8", 24))
    expect announced().is_empty()
    expect ann.ask(second, "10.1.0.0/16").text_at("status") == "pending"
  })
}

test "a loan's record names the first revocation that reached it" {
  with_server(() => {
    Sample { acme, birch, top, piece, .. } = set_up_sample()
    beside = created(acme.lend(top, birch, "198.18.32.0/20", 24))
    first = operator("otto").post("/delegations/{piece}/revoke", "")
    second = revoke_delegation(top)

    expect birch.client.get("/delegations/{piece}").body == first.body
    expect first.text_at("revocation.delegation") == piece
    expect first.text_at("revocation.by") == "otto"
    expect birch.client.get("/delegations/{beside}").json_at("revocation")
      == second.json_at("revocation")
    expect second.text_at("revocation.delegation") == top
    expect second.text_at("revocation.by") == "olga"
  })
}

test "a revocation's reply outlasts a kill, and is repeated only for its own caller and key" {
  with_server(() => {
    path: Text = "/delegations/{set_up_sample().top}/revoke"
    first = with_key(operator()).post(path, "")
    expect first.status() == 200
    kill()
    start([])

    repeated = with_key(operator()).post(path, "")
    expect repeated.status() == 200 and repeated.body == first.body
    expect refusal(operator().post(path, "")) == "409 revoked"
    expect refusal(with_key(operator("otto")).post(path, "")) == "409 revoked"
  })
}

// ## Changing a max_length

test "a raised max_length counts at once, and leaves what's live alone" {
  with_server(() => set_up_sample(strict_grants).expect_raise_to_help_holder())
}

test "a raised max_length reaches the loans beneath it, up to their own" {
  with_server(() => set_up_sample(strict_grants).expect_raise_to_help_borrower())
}

test "a loan's max_length may be raised past its parent's, which still binds" {
  with_server(() => {
    Sample { acme, birch, piece, .. } = set_up_sample(strict_grants)
    reply = amend(piece, 28)
    expect reply.status() == 200
    expect reply.int_at("max_length") == 28 and reply.int_at("longest_allowed") == 22
    expect reply.text_at("granted.by") == acme.id and reply.text_at("amended.by") == "olga"
    expect acme.client.get("/delegations").json_at("items.2") == reply.body
    expect birch.client.get("/delegations").json_at("items.0") == reply.body
    expect refusal(birch.ask(piece, "198.18.16.0/24")) == "422 too_long"
  })
}

test "a lowered max_length counts at once, and `amended` has the latest real change" {
  with_server(() => {
    Sample { acme, top_v6, .. } = set_up_sample(strict_grants)
    lowered = amend(top_v6, 36)
    expect lowered.text_at("amended.by") == "olga"
    expect refusal(acme.ask(top_v6, "2001:db8::/40")) == "422 too_long"
    _ = created(acme.ask(top_v6, "2001:db8::/36"))

    wait(1h)
    same = amend(top_v6, 36, by: "otto")
    expect same.status() == 200 and same.body == lowered.body

    began = Moment.from_ms(Clock.now().ms())  // The record has whole milliseconds.
    raised = amend(top_v6, 44, by: "otto")
    expect time.parse(raised.text_at("amended.at")) is some(at) and began <= at <= Clock.now()
    kill()
    start([])
    shown = operator().get("/delegations/{top_v6}")
    expect shown.body == raised.body
    expect shown.int_at("max_length") == 44 and shown.text_at("amended.by") == "otto"
    expect revoke_delegation(top_v6).json_at("amended") == raised.json_at("amended")
  })
}

test "only an operator sets a max_length, on a live delegation that it suits" {
  with_server(() => {
    Sample { acme, birch, top, top_v6, piece } = set_up_sample(strict_grants)
    before = operator().get("/delegations").body
    for length in [15, 33] { expect refusal(amend(top, length)) == "422 bad_max_length" }
    for value in ["-1", "129", "24.5", `"24"`, "null"] {
      body = `{"max_length":` + value + `}`
      expect operator().post("/delegations/{top}/max_length", body).status() == 400
    }

    expect operator().post("/delegations/{top}/max_length", `{}`).status() == 400
    for id in [top, piece] {
      for client in [acme.client, birch.client] {
        expect client.post("/delegations/{id}/max_length", `{"max_length":26}`).status() == 403
      }
    }

    expect amend("nothing", 26).status() == 404
    expect operator().get("/delegations").body == before
    for length in [32, 128] { expect amend(top_v6, length).status() == 200 }

    expect revoke_delegation(top).status() == 200
    for id in [top, piece] {
      for length in [22, 24, 26, 33] { expect refusal(amend(id, length)) == "409 revoked" }
    }
  })
}

test "a max_length's caller is checked first, then its number, and then its delegation" {
  with_server(() => {
    Sample { acme, top, .. } = set_up_sample()
    expect acme.client.post("/delegations/{top}/max_length", `{"max_length":129}`).status() == 403
    expect amend("nothing", 129).status() == 400
    expect amend("nothing", 33).status() == 404
  })
}

test "a revoked loan stays as it was when a max_length above it changes" {
  with_server(() => {
    Sample { top, piece, .. } = set_up_sample(strict_grants)
    revoked = revoke_delegation(piece)
    expect amend(top, each(16, 26)).status() == 200
    expect operator().get("/delegations/{piece}").body == revoked.body
  })
}

test "a max_length can't be lowered past a pending or announced prefix, however far beneath it" {
  (depth, is_approved) = (each(0..3), each(false, true))
  with_server(() => {
    Sample { acme, birch, top, piece, .. } = set_up_sample(strict_grants)
    bottom = created(birch.lend(piece, acme, "198.18.24.0/21", 24))
    id = created(match depth {
      0 => acme.ask(top, "198.18.0.0/22")
      1 => birch.ask(piece, "198.18.16.0/22")
      else => acme.ask(bottom, "198.18.24.0/22")
    })

    if is_approved { expect decide(id, "approve").status() == 200 }
    (delegations, requests) = (operator().get("/delegations"), operator().get("/requests"))
    expect refusal(amend(top, 21)) == "409 longer_in_use"
    expect refusal(amend(top, 15)) == "422 bad_max_length"
    expect operator().get("/delegations").body == delegations.body
    for length in [26, 22] { expect amend(top, length).status() == 200 }
    expect operator().get("/requests").body == requests.body

    ended = if is_approved { withdraw_as(operator(), id) } else { decide(id, "reject") }
    expect ended.status() == 200 and amend(top, 21).status() == 200
    expect refusal(acme.ask(bottom, "198.18.24.0/22")) == "422 too_long"
    expect refusal(acme.lend(bottom, birch, "198.18.24.0/22", 24)) == "422 too_long"
  })
}

test "a max_length can't be lowered past a live loan's own prefix" {
  with_server(() => {
    Sample { acme, birch, top, piece, .. } = set_up_sample(strict_grants)
    bottom = created(birch.lend(piece, acme, "198.18.24.0/21", 24))
    expect refusal(amend(top, 20)) == "409 longer_in_use"
    expect revoke_delegation(bottom).status() == 200
    expect amend(top, 20).status() == 200
    expect refusal(amend(top, 19)) == "409 longer_in_use"
  })
}

test "longer prefixes above or beside a loan don't stop its max_length being lowered" {
  with_server(() => {
    Sample { acme, birch, top, piece, .. } = set_up_sample(strict_grants)
    _ = acme.announce(top, "198.18.0.0/22")
    _ = birch.announce(created(acme.lend(top, birch, "198.18.32.0/22", 24)), "198.18.32.0/22")
    expect amend(piece, 20).int_at("longest_allowed") == 20
    expect announced() == ["198.18.0.0/22", "198.18.32.0/22"]
  })
}

// The lines that README.md says to search for. In a scene, they have no times.
fn saved_max_lengths(since: Checkpoint) -> List<Text> {
  since.log_lines().filter_map(line => copy try line.strip_prefix("max_length saved: "))
}

test "the log has each max_length that was saved, and none that was refused" {
  with_server(() => {
    top = created(grant(add_customer("Acme"), "198.18.0.0/16", 24))
    since = checkpoint()
    expect amend(top, 21).status() == 200 and amend(top, 40).status() == 422
    expect amend(top, 27, by: "otto").status() == 200
    kill()

    expect saved_max_lengths(since) == ["21 on {top} by olga", "27 on {top} by otto"]
    expect not since.was_logged("0123456789abcdef")  // Both operators' tokens end with that.
  })
}

test "however a max_length is set or refused, the log has just what was stored" {
  var rng = random.new(u64(each(0..4))), expected = List<Text>()
  with_server(() => {
    Sample { acme, birch, top, piece, .. } = set_up_sample(strict_grants)
    _ = birch.announce(piece, "198.18.16.0/22")
    revoked = created(acme.lend(top, birch, "198.18.32.0/20", 24))
    _ = revoke_delegation(revoked)

    since = checkpoint()
    for _ in 0..60 {
      id = [top, top, piece, piece, revoked][rng.below(5)]
      number = [21, 22, 23, 24, 40][rng.below(5)]
      client = [operator(), operator("otto"), acme.client][rng.below(3)]
      caller = with_key(client, "{id}-{number}-{rng.below(2)}")

      before = operator().get("/delegations/{id}").int_at("max_length")
      _ = caller.post(
        "/delegations/{id}/max_length",
        json.object().put("max_length", number).finish(),
      )
      now = operator().get("/delegations/{id}")
      if now.int_at("max_length") != before {
        expected.push("{now.int_at("max_length")} on {id} by {now.text_at("amended.by")}")
      }

      expect saved_max_lengths(since) == expected
    }

    expect expected.size > 3
  })
}

test "whatever fails, a max_length is logged if it was acknowledged, and only if it was saved" {
  with_server(() => {
    (top, since) = (set_up_sample(strict_grants).top, checkpoint())
    reply = simulate(() => amend(top, 26))
    if saved_max_lengths(since).is_empty() {
      expect reply.end is not :status(200)
    } else {
      expect saved_max_lengths(since) == ["26 on {top} by olga"]
      expect operator().get("/delegations/{top}").int_at("max_length") == 26
    }
  })
}
