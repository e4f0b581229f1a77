// What one customer can learn of another. Most of these compare two worlds, which differ only in
// one customer's requests or permits.
import server/scenarios { anonymous }
import server/two_worlds
import ./sample { Sample, add_open_requests, set_up_sample }
import ./scenes {
  add_customer, column, created, decide, operator, refusal, revoke_delegation, revoke_permit,
  usual_origin, with_server, withdraw_as,
}

with scenarios

test "not even its lender can tell that a customer has made a request" {
  two_worlds.run(with_server, worlds => {
    Sample { acme, birch, top, piece, .. } = set_up_sample()
    _ = add_open_requests(birch, piece)
    _ = worlds.secretly(
      owner: birch.client,
      outsiders: [acme.client, anonymous()],
      () => birch.ask(piece, "198.18.18.0/24"),
    )

    expect refusal(acme.ask(top, "198.18.18.0/24")) == "409 lent_onward"
    _ = created(acme.ask(top, "198.18.0.0/19"))
  })
}

test "not even its lender can tell whether a request was decided, or which way" {
  set_time_limit(120s)
  verb = each("approve", "reject", "either")
  two_worlds.run(with_server, worlds => {
    Sample { acme, birch, top, piece, .. } = set_up_sample()
    (_, pending) = add_open_requests(birch, piece)
    cedar = add_customer("Cedar")
    below = created(birch.lend(piece, cedar, "198.18.18.0/23", 24))
    outsiders = [acme.client, cedar.client, anonymous()]
    _ = if verb == "either" {
      worlds.secretly_either(
        owner: birch.client,
        outsiders,
        () => decide(pending, "approve"),
        () => decide(pending, "reject"),
      )
    } else {
      worlds.secretly(owner: birch.client, outsiders, () => decide(pending, verb))
    }

    // Its lender tries to use the same prefix, and its borrower uses addresses beside it.
    expect refusal(acme.ask(top, "198.18.17.0/24")) == "409 lent_onward"
    expect refusal(acme.lend(top, acme, "198.18.17.0/24", 24)) == "409 already_lent"
    _ = created(acme.ask(top, "198.18.0.0/19"))
    _ = created(cedar.ask(below, "198.18.18.0/24"))
    _ = created(cedar.lend(below, cedar, "198.18.19.0/24", 24))
    worlds.also_get(filtered_lists)
  })
}

test "not even its lender can tell that an announcement was withdrawn, or withdraw it" {
  set_time_limit(120s)
  is_by_operator = each(false, true)
  two_worlds.run(with_server, worlds => {
    Sample { acme, birch, top, piece, .. } = set_up_sample()
    (live, _) = add_open_requests(birch, piece)
    caller = if is_by_operator { operator() } else { birch.client }
    _ = worlds.secretly(
      owner: birch.client,
      outsiders: [acme.client, anonymous()],
      () => withdraw_as(caller, live),
    )

    expect refusal(withdraw_as(acme.client, live)) == "404 not_found"
    expect withdraw_as(acme.client, acme.announce(top, "198.18.0.0/19")).status() == 200
    worlds.also_get(filtered_lists)
  })
}

const filtered_lists: List<Text> = [
  "/requests?limit=1",
  "/requests?status=pending",
  "/requests?status=approved",
  "/requests?status=rejected",
  "/requests?status=withdrawn",
]

test "a lender sees that its loan was revoked, but not what that withdrew" {
  set_time_limit(120s)
  is_approved = each(false, true)
  two_worlds.run(with_server, worlds => {
    Sample { acme, birch, top, piece, .. } = set_up_sample()
    _ = add_open_requests(birch, piece)
    _ = worlds.secretly(owner: birch.client, outsiders: [acme.client, anonymous()], () => {
      asked = birch.ask(piece, "198.18.18.0/24")
      if is_approved { decide(created(asked), "approve") } else { asked }
    })

    expect revoke_delegation(piece).status() == 200
    _ = decide(created(acme.ask(top, "198.18.18.0/24")), "reject")
    _ = created(acme.lend(top, acme, "198.18.16.0/20", 24))
    expect withdraw_as(acme.client, acme.announce(top, "198.18.0.0/19")).status() == 200
    worlds.also_get(filtered_lists)
  })
}

test "a lender can't tell that requests were withdrawn further down" {
  set_time_limit(120s)
  two_worlds.run(with_server, worlds => {
    Sample { acme, birch, top, piece, .. } = set_up_sample()
    _ = add_open_requests(birch, piece)
    cedar = add_customer("Cedar")
    below = created(birch.lend(piece, cedar, "198.18.24.0/21", 24))
    _ = cedar.announce(below, "198.18.24.0/24")
    _ = created(cedar.ask(below, "198.18.25.0/24"))
    _ = worlds.secretly(
      owner: cedar.client,
      outsiders: [acme.client, anonymous()],
      () => revoke_delegation(below),
    )

    expect refusal(acme.ask(top, "198.18.24.0/24")) == "409 lent_onward"
    expect withdraw_as(acme.client, acme.announce(top, "198.18.0.0/19")).status() == 200
    worlds.also_get(filtered_lists)
  })
}

test "a borrower can't tell that its lender has asked for a prefix that covers the loan" {
  set_time_limit(120s)
  is_approved = each(false, true)
  two_worlds.run(with_server, worlds => {
    Sample { acme, birch, top, piece, .. } = set_up_sample()
    (live, _) = add_open_requests(birch, piece)
    _ = worlds.secretly(owner: acme.client, outsiders: [birch.client, anonymous()], () => {
      asked = acme.ask(top, "198.18.0.0/19")
      if is_approved { decide(created(asked), "approve") } else { asked }
    })

    _ = created(birch.ask(piece, "198.18.16.0/20"))
    _ = created(birch.lend(piece, birch, "198.18.18.0/24", 24))
    expect withdraw_as(birch.client, live).status() == 200
    worlds.also_get(filtered_lists)
  })
}

test "a lender can't tell that its borrower's permit was revoked, even for an origin that they share" {
  set_time_limit(120s)
  two_worlds.run(with_server, worlds => {
    Sample { acme, birch, top, piece, .. } = set_up_sample()
    _ = add_open_requests(birch, piece)
    id = birch.permits[usual_origin]
    _ = worlds.secretly(
      owner: birch.client,
      outsiders: [acme.client, anonymous()],
      () => revoke_permit(id),
    )

    _ = acme.announce(top, "198.18.0.0/19")
    worlds.also_get(filtered_lists)
  })
}

test "another customer's idempotency key or cursor shows nothing of theirs" {
  with_server(() => {
    Sample { acme, birch, top, piece, .. } = set_up_sample()
    _ = add_open_requests(birch, piece)
    _ = created(birch.with_key().ask(piece, "198.18.18.0/24"))
    expect refusal(acme.with_key().ask(piece, "198.18.18.0/24")) == "404 not_held"

    own = created(acme.ask(top, "198.18.34.0/24"))
    cursor = birch.client.get("/requests?limit=1").text_at("next")
    expect column(acme.client.get("/requests?from={cursor}"), "id") == [own]
  })
}
