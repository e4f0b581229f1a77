// Callers who act at the same time.
import json
import tasks
import server/scenarios { checkpoint, set_disk_fault, wait }
import ./sample { Sample, add_open_requests, set_up_sample, strict_grants }
import ./scenes {
  Account, add_customer, amend, announced, created, decide, operator, permit, refusal,
  revoke_delegation, revoke_permit, statuses, usual_origin, with_server, withdraw_as,
}

with scenarios

test "nothing that races a revocation outlasts it" {
  with_server(() => {
    Sample { acme, birch, top, piece, .. } = set_up_sample()
    (_, pending) = add_open_requests(birch, piece)
    (revoked, approved, asked, lent) = simulate(
      only: [],
      () => tasks.all(
        () => revoke_delegation(top).status(),
        () => decide(pending, "approve").status(),
        () => birch.ask(piece, "198.18.18.0/24").status(),
        () => birch.lend(piece, acme, "198.18.19.0/24", 24).status(),
      ),
    )

    expect revoked == 200 and approved is 200 | 409 and asked is 201 | 409 and lent is 201 | 409
    expect announced().is_empty()
    expect statuses().join(" ")
      == "revoked live"
        + " revoked".repeat(if lent == 201 { 2 } else { 1 })
        + " withdrawn".repeat(if asked == 201 { 3 } else { 2 })
  })
}

test "nothing that races a permit's revocation outlasts it, and an export sees all of it or none" {
  with_server(() => {
    Sample { birch, piece, .. } = set_up_sample()
    (_, pending) = add_open_requests(birch, piece)
    _ = birch.announce(piece, "198.18.19.0/24")
    (revoked, approved, asked, exported) = simulate(
      only: [],
      () => tasks.all(
        () => revoke_permit(birch.permits[usual_origin]).status(),
        () => decide(pending, "approve").status(),
        () => birch.ask(piece, "198.18.18.0/24").status(),
        () => operator().get("/roas").int_at("roas.size"),
      ),
    )

    expect revoked == 200 and approved is 200 | 409 and asked is 201 | 422
    expect exported is 0 | 2 or (exported == 3 and approved == 200)
    expect statuses().join(" ")
      == "live live live" + " withdrawn".repeat(if asked == 201 { 4 } else { 3 })
  })
}

test "of two equal permits at once, one is given" {
  with_server(() => {
    acme = add_customer("Acme")
    results = simulate(only: [], () => tasks.map([7, 7], origin => permit(acme, origin).status()))
    expect results.sorted() == [201, 409]
  })
}

test "of two decisions at once, one stands" {
  with_server(() => {
    Sample { birch, piece, .. } = set_up_sample()
    (_, pending) = add_open_requests(birch, piece)
    replies =
      simulate(only: [], () => tasks.map(["approve", "reject"], verb => decide(pending, verb)))
    expect replies.map(reply => reply.status()).sorted() == [200, 409]
    expect replies.any(reply => reply.body == operator().get("/requests/{pending}").body)
  })
}

test "of two withdrawals and a revocation at once, one is on the record" {
  with_server(() => {
    Sample { birch, piece, .. } = set_up_sample()
    (live, _) = add_open_requests(birch, piece)
    (own, operators, revoked) = simulate(
      only: [],
      () => tasks.all(
        () => withdraw_as(birch.client, live),
        () => withdraw_as(operator("otto"), live),
        () => revoke_delegation(piece),
      ),
    )

    shown = operator().get("/requests/{live}")
    (own_status, operators_status) = match shown.text_at("withdrawal.by") {
      "olga" => (409, 409)
      "otto" => (409, 200)
      else => (200, 409)
    }

    expect own.status() == own_status and operators.status() == operators_status
    expect [own, operators].all(reply => reply.status() == 409 or reply.body == shown.body)
    expect revoked.status() == 200 and announced().is_empty()
  })
}

test "of two overlapping loans at once, one is made" {
  with_server(() => {
    Sample { acme, birch, top, piece, .. } = set_up_sample()
    _ = add_open_requests(birch, piece)
    results = simulate(only: [], () => {
      tasks.map(
        ["198.18.32.0/20", "198.18.40.0/21"],
        prefix => acme.lend(top, birch, prefix, 24).status(),
      )
    })

    expect results.sorted() == [201, 409]
  })
}

test "of a loan and a request inside it at once, one is made" {
  with_server(() => {
    Sample { acme, birch, top, piece, .. } = set_up_sample()
    _ = add_open_requests(birch, piece)
    (lent, asked) = simulate(only: [], () => {
      tasks.all(
        () => acme.lend(top, birch, "198.18.32.0/20", 24),
        () => acme.ask(top, "198.18.33.0/24"),
      )
    })

    if lent.status() == 201 {
      expect refusal(asked) == "409 lent_onward"
    } else {
      expect refusal(lent) == "409 in_use" and asked.status() == 201
    }
  })
}

test "a lower max_length and the longer prefixes that race it are never both accepted" {
  with_server(() => {
    Sample { acme, birch, top, piece, .. } = set_up_sample(strict_grants)
    (lowered, asked, lent) = simulate(
      only: [],
      () => tasks.all(
        () => amend(top, 21),
        () => birch.ask(piece, "198.18.16.0/22"),
        () => birch.lend(piece, acme, "198.18.20.0/22", 24),
      ),
    )

    if lowered.status() == 200 {
      expect refusal(asked) == "422 too_long" and refusal(lent) == "422 too_long"
    } else {
      expect refusal(lowered) == "409 longer_in_use"
        and asked.status() == 201
        and lent.status() == 201
    }
  })
}

test "changes to two max_lengths at once both reach a loan that races them" {
  with_server(() => {
    Sample { acme, birch, top, piece, .. } = set_up_sample(strict_grants)
    (first, second, lent) = simulate(
      only: [],
      () => tasks.all(
        () => amend(top, 26).status(),
        () => amend(piece, 28, by: "otto").status(),
        () => created(birch.lend(piece, acme, "198.18.20.0/22", 32)),
      ),
    )

    expect first == 200 and second == 200
    expect operator().get("/delegations/{lent}").int_at("longest_allowed") == 26
  })
}

test "a max_length that has waited five minutes for its turn gets 503, and isn't set" {
  with_server(() => {
    path: Text = "/delegations/{set_up_sample(strict_grants).top_v6}"
    patient = operator().with_timeout(10m)

    // Each takes at least one sync, so they can't all begin in time.
    set_disk_fault(:slow(28s))
    since = checkpoint()
    replies = tasks.map_index(12, n => {
      reply = patient.post("{path}/max_length", json.object().put("max_length", 41 + n).finish())
      if reply.status() != 200 {
        expect refusal(reply) == "503 busy" and (checkpoint().at - since.at) / 1000 == 300
      }

      reply
    })

    expect replies.any(reply => reply.status() == 503)
    for n, reply in replies {
      expect since.was_logged("max_length saved: {41 + n} ") == (reply.status() == 200)
    }

    expect replies.any(reply => reply.body == operator().get(path).body)
  })
}

test "a token that's replaced while its request is arriving saves nothing" {
  with_server(() => {
    Sample { birch, piece, .. } = set_up_sample()
    _ = add_open_requests(birch, piece)
    slow = Account { ..birch, client: birch.client.with_slow_body(4s) }
    (reply, _) = tasks.all(
      () => slow.ask(piece, "198.18.18.0/24"),
      () => {
        wait(2s)
        operator().post("/customers/{birch.id}/token", "")
      },
    )

    // The server library notices, and tells the client to try again.
    expect reply.status() == 503 and birch.ask(piece, "198.18.18.0/24").status() == 401
    expect operator().get("/requests").int_at("items.size") == 2
  })
}

test "a token whose replacement is still being saved signs in, but saves nothing" {
  with_server(() => {
    Sample { birch, piece, .. } = set_up_sample()
    _ = add_open_requests(birch, piece)
    set_disk_fault(:slow(2s))
    (_, reply) = tasks.all(
      () => operator().post("/customers/{birch.id}/token", ""),
      () => {
        wait(1s)
        birch.ask(piece, "198.18.18.0/24")
      },
    )

    expect refusal(reply) == "401 token_replaced"
    expect operator().get("/requests").int_at("items.size") == 2
  })
}
