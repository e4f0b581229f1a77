// Tests of the whole server: races, crashes, and keeping customers apart.
import json
import runtime
import tasks
import server/access_test { Customer }
import server/request_search
import server/scenarios { Reply, anonymous, as_user, checkpoint, set_disk_fault, wait }
import server/two_worlds
import ./sample { Sample, add_open_requests, set_up_sample, strict_grants, two_origins_each }
import ./scenes {
  Account, add_customer, amend, announced, column, created, decide, grant, operator, permit,
  refusal, revoke_delegation, revoke_permit, usual_origin, with_key, with_server, withdraw_as,
}

with scenarios

// The statuses of every delegation and then every request, oldest first.
fn statuses() -> List<Text> {
  column(operator().get("/delegations"), "status") + column(operator().get("/requests"), "status")
}

// ## Races

test "nothing that races a revocation outlasts it" {
  with_server(() => {
    Sample { acme, birch, top, piece, .. } = set_up_sample()
    (_, pending) = add_open_requests(birch, piece)
    (revoked, approved, asked, lent) = simulate(
      only: [],
      () => tasks.all(
        () => revoke_delegation(top).status(),
        () => decide(pending, "approve").status(),
        () => birch.ask(piece, "198.18.18.0/24").status(),
        () => birch.lend(piece, acme, "198.18.19.0/24", 24).status(),
      ),
    )

    expect revoked == 200 and approved is 200 | 409 and asked is 201 | 409 and lent is 201 | 409
    expect announced().is_empty()
    expect statuses().join(" ")
      == "revoked live"
        + " revoked".repeat(if lent == 201 { 2 } else { 1 })
        + " withdrawn".repeat(if asked == 201 { 3 } else { 2 })
  })
}

test "nothing that races a permit's revocation outlasts it, and an export sees all of it or none" {
  with_server(() => {
    Sample { birch, piece, .. } = set_up_sample()
    (_, pending) = add_open_requests(birch, piece)
    _ = birch.announce(piece, "198.18.19.0/24")
    (revoked, approved, asked, exported) = simulate(
      only: [],
      () => tasks.all(
        () => revoke_permit(birch.permits[usual_origin]).status(),
        () => decide(pending, "approve").status(),
        () => birch.ask(piece, "198.18.18.0/24").status(),
        () => operator().get("/roas").int_at("roas.size"),
      ),
    )

    expect revoked == 200 and approved is 200 | 409 and asked is 201 | 422
    expect exported is 0 | 2 or (exported == 3 and approved == 200)
    expect statuses().join(" ")
      == "live live live" + " withdrawn".repeat(if asked == 201 { 4 } else { 3 })
  })
}

test "of two equal permits at once, one is given" {
  with_server(() => {
    acme = add_customer("Acme")
    results = simulate(only: [], () => tasks.map([7, 7], origin => permit(acme, origin).status()))
    expect results.sorted() == [201, 409]
  })
}

test "of two decisions at once, one stands" {
  with_server(() => {
    Sample { birch, piece, .. } = set_up_sample()
    (_, pending) = add_open_requests(birch, piece)
    replies =
      simulate(only: [], () => tasks.map(["approve", "reject"], verb => decide(pending, verb)))
    expect replies.map(reply => reply.status()).sorted() == [200, 409]
    expect replies.any(reply => reply.body == operator().get("/requests/{pending}").body)
  })
}

test "of two withdrawals and a revocation at once, one is on the record" {
  with_server(() => {
    Sample { birch, piece, .. } = set_up_sample()
    (live, _) = add_open_requests(birch, piece)
    (own, operators, revoked) = simulate(
      only: [],
      () => tasks.all(
        () => withdraw_as(birch.client, live),
        () => withdraw_as(operator("otto"), live),
        () => revoke_delegation(piece),
      ),
    )

    shown = operator().get("/requests/{live}")
    (own_status, operators_status) = match shown.text_at("withdrawal.by") {
      "olga" => (409, 409)
      "otto" => (409, 200)
      else => (200, 409)
    }

    expect own.status() == own_status and operators.status() == operators_status
    expect [own, operators].all(reply => reply.status() == 409 or reply.body == shown.body)
    expect revoked.status() == 200 and announced().is_empty()
  })
}

test "of two overlapping loans at once, one is made" {
  with_server(() => {
    Sample { acme, birch, top, piece, .. } = set_up_sample()
    _ = add_open_requests(birch, piece)
    results = simulate(only: [], () => {
      tasks.map(
        ["198.18.32.0/20", "198.18.40.0/21"],
        prefix => acme.lend(top, birch, prefix, 24).status(),
      )
    })

    expect results.sorted() == [201, 409]
  })
}

test "of a loan and a request inside it at once, one is made" {
  with_server(() => {
    Sample { acme, birch, top, piece, .. } = set_up_sample()
    _ = add_open_requests(birch, piece)
    (lent, asked) = simulate(only: [], () => {
      tasks.all(
        () => acme.lend(top, birch, "198.18.32.0/20", 24),
        () => acme.ask(top, "198.18.33.0/24"),
      )
    })

    if lent.status() == 201 {
      expect refusal(asked) == "409 lent_onward"
    } else {
      expect refusal(lent) == "409 in_use" and asked.status() == 201
    }
  })
}

test "a lower max_length and the longer prefixes that race it are never both accepted" {
  with_server(() => {
    Sample { acme, birch, top, piece, .. } = set_up_sample(strict_grants)
    (lowered, asked, lent) = simulate(
      only: [],
      () => tasks.all(
        () => amend(top, 21),
        () => birch.ask(piece, "198.18.16.0/22"),
        () => birch.lend(piece, acme, "198.18.20.0/22", 24),
      ),
    )

    if lowered.status() == 200 {
      expect refusal(asked) == "422 too_long" and refusal(lent) == "422 too_long"
    } else {
      expect refusal(lowered) == "409 longer_in_use"
        and asked.status() == 201
        and lent.status() == 201
    }
  })
}

test "changes to two max_lengths at once both reach a loan that races them" {
  with_server(() => {
    Sample { acme, birch, top, piece, .. } = set_up_sample(strict_grants)
    (first, second, lent) = simulate(
      only: [],
      () => tasks.all(
        () => amend(top, 26).status(),
        () => amend(piece, 28, by: "otto").status(),
        () => created(birch.lend(piece, acme, "198.18.20.0/22", 32)),
      ),
    )

    expect first == 200 and second == 200
    expect operator().get("/delegations/{lent}").int_at("longest_allowed") == 26
  })
}

test "a max_length that has waited five minutes for its turn gets 503, and isn't set" {
  with_server(() => {
    path: Text = "/delegations/{set_up_sample(strict_grants).top_v6}"
    patient = operator().with_timeout(10m)

    // Each takes at least one sync, so they can't all begin in time.
    set_disk_fault(:slow(28s))
    since = checkpoint()
    replies = tasks.map_index(12, n => {
      reply = patient.post("{path}/max_length", json.object().put("max_length", 41 + n).finish())
      if reply.status() != 200 {
        expect refusal(reply) == "503 busy" and (checkpoint().at - since.at) / 1000 == 300
      }

      reply
    })

    expect replies.any(reply => reply.status() == 503)
    for n, reply in replies {
      expect since.was_logged("max_length saved: {41 + n} ") == (reply.status() == 200)
    }

    expect replies.any(reply => reply.body == operator().get(path).body)
  })
}

test "a token that's replaced while its request is arriving saves nothing" {
  with_server(() => {
    Sample { birch, piece, .. } = set_up_sample()
    _ = add_open_requests(birch, piece)
    slow = Account { ..birch, client: birch.client.with_slow_body(4s) }
    (reply, _) = tasks.all(
      () => slow.ask(piece, "198.18.18.0/24"),
      () => {
        wait(2s)
        operator().post("/customers/{birch.id}/token", "")
      },
    )

    // The server library notices, and tells the client to try again.
    expect reply.status() == 503 and birch.ask(piece, "198.18.18.0/24").status() == 401
    expect operator().get("/requests").int_at("items.size") == 2
  })
}

test "a token whose replacement is still being saved signs in, but saves nothing" {
  with_server(() => {
    Sample { birch, piece, .. } = set_up_sample()
    _ = add_open_requests(birch, piece)
    set_disk_fault(:slow(2s))
    (_, reply) = tasks.all(
      () => operator().post("/customers/{birch.id}/token", ""),
      () => {
        wait(1s)
        birch.ask(piece, "198.18.18.0/24")
      },
    )

    expect refusal(reply) == "401 token_replaced"
    expect operator().get("/requests").int_at("items.size") == 2
  })
}

// ## Crashes and disk faults

test "whatever fails, a revocation is whole or absent, and is kept once acknowledged" {
  with_server(() => {
    Sample { birch, top, piece, .. } = set_up_sample()
    _ = add_open_requests(birch, piece)
    reply = simulate(() => revoke_delegation(top))

    after = statuses().join(" ")
    if after == "live live live approved pending" {
      expect reply.end is not :status(200) and announced() == ["198.18.16.0/24"]
    } else {
      expect after == "revoked live revoked withdrawn withdrawn" and announced().is_empty()
    }
  })
}

test "whatever fails, a permit's revocation is whole or absent, and is kept once acknowledged" {
  with_server(() => {
    Sample { birch, piece, .. } = set_up_sample()
    _ = add_open_requests(birch, piece)
    id = birch.permits[usual_origin]
    reply = simulate(() => revoke_permit(id))

    (after, roa_count) = (statuses().join(" "), operator().get("/roas").int_at("roas.size"))
    if operator().get("/permits/{id}").text_at("status") == "live" {
      expect reply.end is not :status(200)
        and after == "live live live approved pending"
        and roa_count == 1
    } else {
      expect after == "live live live withdrawn withdrawn" and roa_count == 0
    }
  })
}

test "whatever fails, an acknowledged approval is kept, and a retry is safe" {
  with_server(() => {
    Sample { birch, piece, .. } = set_up_sample()
    (_, pending) = add_open_requests(birch, piece)
    keyed = with_key(operator())
    reply = simulate(() => keyed.post("/requests/{pending}/approve", ""))
    if reply.end is :status(200) {
      expect operator().get("/requests/{pending}").body == reply.body
    }

    expect keyed.post("/requests/{pending}/approve", "").status() == 200
    expect announced() == ["198.18.16.0/24", "198.18.17.0/24"]
  })
}

test "whatever fails, an acknowledged withdrawal is kept, and a retry is safe" {
  with_server(() => {
    Sample { birch, piece, .. } = set_up_sample()
    (live, _) = add_open_requests(birch, piece)
    keyed = with_key(birch.client)
    reply = simulate(() => withdraw_as(keyed, live))
    if reply.end is :status(200) { expect operator().get("/requests/{live}").body == reply.body }

    expect withdraw_as(keyed, live).status() == 200
    expect statuses().join(" ") == "live live live withdrawn pending"
  })
}

test "whatever fails, a new max_length is whole or absent, and is kept once acknowledged" {
  with_server(() => {
    top = set_up_sample(strict_grants).top
    reply = simulate(() => amend(top, 26))

    listed = operator().get("/delegations")
    limits = column(listed, "longest_allowed").join(" ")
    if listed.json_at("items.0.amended") == "null" {
      expect reply.end is not :status(200) and limits == "22 40 22"
    } else {
      expect limits == "26 40 24"
    }
  })
}

// ## Memory
// test/full.stet fills the built server's real memory.

test "a full server adds nothing, but still repeats a reply and ends things" {
  with_server(() => {
    Sample { acme, birch, top, piece, .. } = set_up_sample()
    (_, pending) = add_open_requests(birch, piece)
    keyed = birch.with_key()
    asked = created(keyed.ask(piece, "198.18.18.0/24"))

    runtime.simulate_memory_shortage(true)
    for reply in [
      operator().post("/customers", `{"name":"Cedar"}`),
      grant(acme, "11.0.0.0/8", 24),
      permit(acme, 64999),
      amend(top, 25),
      amend(top, 24),
      acme.lend(top, birch, "198.18.32.0/20", 24),
      birch.ask(piece, "198.18.19.0/24"),
      decide(pending, "approve"),
    ] {
      expect refusal(reply) == "507 server_full"
    }

    expect created(keyed.ask(piece, "198.18.18.0/24")) == asked
    expect decide(pending, "reject").status() == 200
    expect operator().post("/customers/{birch.id}/token", "").status() == 200
    expect revoke_delegation(piece).status() == 200
    expect statuses().join(" ") == "live live revoked withdrawn rejected withdrawn"

    runtime.simulate_memory_shortage(false)
    _ = created(acme.ask(top, "198.18.19.0/24"))
  })
}

test "a full server still withdraws an announcement, for an operator or its customer" {
  with_server(() => {
    Sample { birch, top, piece, .. } = set_up_sample()
    (live, _) = add_open_requests(birch, piece)
    (second, _) = (birch.announce(piece, "198.18.18.0/24"), birch.announce(piece, "198.18.19.0/24"))

    runtime.simulate_memory_shortage(true)
    expect refusal(birch.ask(piece, "198.18.20.0/24")) == "507 server_full"
    expect withdraw_as(operator(), live).status() == 200
    expect withdraw_as(birch.client, second).status() == 200
    expect announced() == ["198.18.19.0/24"]
    expect revoke_delegation(top).status() == 200 and announced().is_empty()
  })
}

test "a full server gives no permit, but still exports everything and revokes" {
  with_server(() => {
    Sample { acme, top, top_v6, .. } = set_up_sample(two_origins_each)
    for origin in [64500, 64510] {
      _ = acme.announce(top, "198.18.1.0/24", origin)
      _ = acme.announce(top_v6, "2001:db8::/48", origin)
    }

    runtime.simulate_memory_shortage(true)
    expect refusal(acme.ask(top, "198.18.2.0/24")) == "507 server_full"
    expect refusal(permit(acme, 64999)) == "507 server_full"
    expect operator().get("/roas").int_at("roas.size") == 4
    expect revoke_permit(acme.permits[64500]).status() == 200 and announced().size == 2
    for id in [top, top_v6] { expect revoke_delegation(id).status() == 200 }
    expect announced().is_empty()
  })
}

test "a full server keeps no new reply to a withdrawal, but still knows its repeats" {
  with_server(() => {
    Sample { birch, piece, .. } = set_up_sample()
    (live, _) = add_open_requests(birch, piece)
    second = birch.announce(piece, "198.18.18.0/24")
    (early, late) = (with_key(birch.client, "a"), with_key(birch.client, "b"))
    first_reply = withdraw_as(early, live)

    runtime.simulate_memory_shortage(true)
    expect withdraw_as(early, live).body == first_reply.body
    expect withdraw_as(late, second).text_at("status") == "withdrawn"
    expect refusal(withdraw_as(late, second)) == "409 already_done"
  })
}

// A withdrawal shows what the check for room said, since a full server doesn't keep its reply. The
// store itself refuses other writes in a simulated shortage, so test/ordinary_callers.stet has
// those.
test "the memory that a large change is using doesn't make the server full" {
  large_change = each("revoke a loan", "revoke a permit", "set a max_length")
  with_server(() => {
    Sample { acme, birch, top, piece, .. } = set_up_sample()
    _ = add_open_requests(birch, piece)
    (live, permit_id) = (acme.announce(top, "198.18.32.0/24"), birch.permits[usual_origin])
    keyed = with_key(acme.client)

    set_disk_fault(:slow(2s))
    (changed, _, withdrawn) = tasks.all(
      () => match large_change {
        "revoke a loan" => revoke_delegation(piece)
        "revoke a permit" => revoke_permit(permit_id)
        else => amend(piece, 25)
      },
      () => {
        wait(500ms)
        runtime.simulate_memory_shortage(true)
        wait(1s)
        runtime.simulate_memory_shortage(false)
      },
      () => {
        wait(1s)
        withdraw_as(keyed, live)
      },
    )

    expect changed.status() == 200 and withdrawn.status() == 200
    expect withdraw_as(keyed, live).body == withdrawn.body
  })
}

// ## Every route, with requests that the library makes up

fn set_up_customer(name: Str) -> Customer {
  (account, borrower) = (add_customer(name), add_customer("{name}'s borrower"))
  net = "10.{access_test.names.find(name) else panic("it's one of the test's names")}"
  second = created(permit(account, 64510))
  block = created(grant(account, "{net}.0.0/16", 24))
  _ = account.announce(block, "{net}.0.0/24")
  _ = decide(created(account.ask(block, "{net}.1.0/24")), "reject")
  _ = created(account.ask(block, "{net}.2.0/24"))
  _ = account.announce(block, "{net}.0.0/24", 64510)
  _ = revoke_permit(second)
  _ = revoke_delegation(created(account.lend(block, borrower, "{net}.3.0/24", 24)))

  Customer {
    people: [account.client],
    staff: [operator()],
    staff_only: [
      "/customers/*",
      "POST /delegations",
      "/delegations/:id/max_length",
      "/delegations/:id/revoke",
      "/permits/:id/revoke",
      "/requests/:id/approve",
      "/requests/:id/reject",
      "/announcements",
      "/roas",
    ],
  }
}

test "each route keeps customers apart" {
  set_time_limit(5m)

  // A customer may lend to any other, given its id.
  access_test.run(with_server, set_up_customer, [
    :shared_input("POST /delegations/:id/loans", "holder"),
  ])
}

test "no sequence of requests breaks a rule" (seed: request_search.Seed) {
  request_search.run(with_server, seed, set_up_customer)
}

// ## Two worlds, which differ only in one customer's requests or permits

test "not even its lender can tell that a customer has made a request" {
  two_worlds.run(with_server, worlds => {
    Sample { acme, birch, top, piece, .. } = set_up_sample()
    _ = add_open_requests(birch, piece)
    _ = worlds.secretly(
      owner: birch.client,
      outsiders: [acme.client, anonymous()],
      () => birch.ask(piece, "198.18.18.0/24"),
    )

    expect refusal(acme.ask(top, "198.18.18.0/24")) == "409 lent_onward"
    _ = created(acme.ask(top, "198.18.0.0/19"))
  })
}

test "not even its lender can tell whether a request was decided, or which way" {
  set_time_limit(120s)
  verb = each("approve", "reject", "either")
  two_worlds.run(with_server, worlds => {
    Sample { acme, birch, top, piece, .. } = set_up_sample()
    (_, pending) = add_open_requests(birch, piece)
    cedar = add_customer("Cedar")
    below = created(birch.lend(piece, cedar, "198.18.18.0/23", 24))
    outsiders = [acme.client, cedar.client, anonymous()]
    _ = if verb == "either" {
      worlds.secretly_either(
        owner: birch.client,
        outsiders,
        () => decide(pending, "approve"),
        () => decide(pending, "reject"),
      )
    } else {
      worlds.secretly(owner: birch.client, outsiders, () => decide(pending, verb))
    }

    // Its lender tries to use the same prefix, and its borrower uses addresses beside it.
    expect refusal(acme.ask(top, "198.18.17.0/24")) == "409 lent_onward"
    expect refusal(acme.lend(top, acme, "198.18.17.0/24", 24)) == "409 already_lent"
    _ = created(acme.ask(top, "198.18.0.0/19"))
    _ = created(cedar.ask(below, "198.18.18.0/24"))
    _ = created(cedar.lend(below, cedar, "198.18.19.0/24", 24))
    worlds.also_get(filtered_lists)
  })
}

test "not even its lender can tell that an announcement was withdrawn, or withdraw it" {
  set_time_limit(120s)
  is_by_operator = each(false, true)
  two_worlds.run(with_server, worlds => {
    Sample { acme, birch, top, piece, .. } = set_up_sample()
    (live, _) = add_open_requests(birch, piece)
    caller = if is_by_operator { operator() } else { birch.client }
    _ = worlds.secretly(
      owner: birch.client,
      outsiders: [acme.client, anonymous()],
      () => withdraw_as(caller, live),
    )

    expect refusal(withdraw_as(acme.client, live)) == "404 not_found"
    expect withdraw_as(acme.client, acme.announce(top, "198.18.0.0/19")).status() == 200
    worlds.also_get(filtered_lists)
  })
}

const filtered_lists: List<Text> = [
  "/requests?limit=1",
  "/requests?status=pending",
  "/requests?status=approved",
  "/requests?status=rejected",
  "/requests?status=withdrawn",
]

test "a lender sees that its loan was revoked, but not what that withdrew" {
  set_time_limit(120s)
  is_approved = each(false, true)
  two_worlds.run(with_server, worlds => {
    Sample { acme, birch, top, piece, .. } = set_up_sample()
    _ = add_open_requests(birch, piece)
    _ = worlds.secretly(owner: birch.client, outsiders: [acme.client, anonymous()], () => {
      asked = birch.ask(piece, "198.18.18.0/24")
      if is_approved { decide(created(asked), "approve") } else { asked }
    })

    expect revoke_delegation(piece).status() == 200
    _ = decide(created(acme.ask(top, "198.18.18.0/24")), "reject")
    _ = created(acme.lend(top, acme, "198.18.16.0/20", 24))
    expect withdraw_as(acme.client, acme.announce(top, "198.18.0.0/19")).status() == 200
    worlds.also_get(filtered_lists)
  })
}

test "a lender can't tell that requests were withdrawn further down" {
  set_time_limit(120s)
  two_worlds.run(with_server, worlds => {
    Sample { acme, birch, top, piece, .. } = set_up_sample()
    _ = add_open_requests(birch, piece)
    cedar = add_customer("Cedar")
    below = created(birch.lend(piece, cedar, "198.18.24.0/21", 24))
    _ = cedar.announce(below, "198.18.24.0/24")
    _ = created(cedar.ask(below, "198.18.25.0/24"))
    _ = worlds.secretly(
      owner: cedar.client,
      outsiders: [acme.client, anonymous()],
      () => revoke_delegation(below),
    )

    expect refusal(acme.ask(top, "198.18.24.0/24")) == "409 lent_onward"
    expect withdraw_as(acme.client, acme.announce(top, "198.18.0.0/19")).status() == 200
    worlds.also_get(filtered_lists)
  })
}

test "a borrower can't tell that its lender has asked for a prefix that covers the loan" {
  set_time_limit(120s)
  is_approved = each(false, true)
  two_worlds.run(with_server, worlds => {
    Sample { acme, birch, top, piece, .. } = set_up_sample()
    (live, _) = add_open_requests(birch, piece)
    _ = worlds.secretly(owner: acme.client, outsiders: [birch.client, anonymous()], () => {
      asked = acme.ask(top, "198.18.0.0/19")
      if is_approved { decide(created(asked), "approve") } else { asked }
    })

    _ = created(birch.ask(piece, "198.18.16.0/20"))
    _ = created(birch.lend(piece, birch, "198.18.18.0/24", 24))
    expect withdraw_as(birch.client, live).status() == 200
    worlds.also_get(filtered_lists)
  })
}

test "a lender can't tell that its borrower's permit was revoked, even for an origin that they share" {
  set_time_limit(120s)
  two_worlds.run(with_server, worlds => {
    Sample { acme, birch, top, piece, .. } = set_up_sample()
    _ = add_open_requests(birch, piece)
    id = birch.permits[usual_origin]
    _ = worlds.secretly(
      owner: birch.client,
      outsiders: [acme.client, anonymous()],
      () => revoke_permit(id),
    )

    _ = acme.announce(top, "198.18.0.0/19")
    worlds.also_get(filtered_lists)
  })
}

test "another customer's idempotency key or cursor shows nothing of theirs" {
  with_server(() => {
    Sample { acme, birch, top, piece, .. } = set_up_sample()
    _ = add_open_requests(birch, piece)
    _ = created(birch.with_key().ask(piece, "198.18.18.0/24"))
    expect refusal(acme.with_key().ask(piece, "198.18.18.0/24")) == "404 not_held"

    own = created(acme.ask(top, "198.18.34.0/24"))
    cursor = birch.client.get("/requests?limit=1").text_at("next")
    expect column(acme.client.get("/requests?from={cursor}"), "id") == [own]
  })
}
