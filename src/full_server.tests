// What a server does when its memory is full. The shortage is simulated here, and test/full.stet
// fills the built server's real memory.
import runtime
import tasks
import server/scenarios { set_disk_fault, wait }
import ./sample { Sample, add_open_requests, set_up_sample, two_origins_each }
import ./scenes {
  amend, announced, created, decide, grant, operator, permit, refusal, revoke_delegation,
  revoke_permit, statuses, usual_origin, with_key, with_server, withdraw_as,
}

with scenarios

test "a full server adds nothing, but still repeats a reply and ends things" {
  with_server(() => {
    Sample { acme, birch, top, piece, .. } = set_up_sample()
    (_, pending) = add_open_requests(birch, piece)
    keyed = birch.with_key()
    asked = created(keyed.ask(piece, "198.18.18.0/24"))

    runtime.simulate_memory_shortage(true)
    for reply in [
      operator().post("/customers", `{"name":"Cedar"}`),
      grant(acme, "11.0.0.0/8", 24),
      permit(acme, 64999),
      amend(top, 25),
      amend(top, 24),
      acme.lend(top, birch, "198.18.32.0/20", 24),
      birch.ask(piece, "198.18.19.0/24"),
      decide(pending, "approve"),
    ] {
      expect refusal(reply) == "507 server_full"
    }

    expect created(keyed.ask(piece, "198.18.18.0/24")) == asked
    expect decide(pending, "reject").status() == 200
    expect operator().post("/customers/{birch.id}/token", "").status() == 200
    expect revoke_delegation(piece).status() == 200
    expect statuses().join(" ") == "live live revoked withdrawn rejected withdrawn"

    runtime.simulate_memory_shortage(false)
    _ = created(acme.ask(top, "198.18.19.0/24"))
  })
}

test "a full server still withdraws an announcement, for an operator or its customer" {
  with_server(() => {
    Sample { birch, top, piece, .. } = set_up_sample()
    (live, _) = add_open_requests(birch, piece)
    (second, _) = (birch.announce(piece, "198.18.18.0/24"), birch.announce(piece, "198.18.19.0/24"))

    runtime.simulate_memory_shortage(true)
    expect refusal(birch.ask(piece, "198.18.20.0/24")) == "507 server_full"
    expect withdraw_as(operator(), live).status() == 200
    expect withdraw_as(birch.client, second).status() == 200
    expect announced() == ["198.18.19.0/24"]
    expect revoke_delegation(top).status() == 200 and announced().is_empty()
  })
}

test "a full server gives no permit, but still exports everything and revokes" {
  with_server(() => {
    Sample { acme, top, top_v6, .. } = set_up_sample(two_origins_each)
    for origin in [64500, 64510] {
      _ = acme.announce(top, "198.18.1.0/24", origin)
      _ = acme.announce(top_v6, "2001:db8::/48", origin)
    }

    runtime.simulate_memory_shortage(true)
    expect refusal(acme.ask(top, "198.18.2.0/24")) == "507 server_full"
    expect refusal(permit(acme, 64999)) == "507 server_full"
    expect operator().get("/roas").int_at("roas.size") == 4
    expect revoke_permit(acme.permits[64500]).status() == 200 and announced().size == 2
    for id in [top, top_v6] { expect revoke_delegation(id).status() == 200 }
    expect announced().is_empty()
  })
}

test "a full server keeps no new reply to a withdrawal, but still knows its repeats" {
  with_server(() => {
    Sample { birch, piece, .. } = set_up_sample()
    (live, _) = add_open_requests(birch, piece)
    second = birch.announce(piece, "198.18.18.0/24")
    (early, late) = (with_key(birch.client, "a"), with_key(birch.client, "b"))
    first_reply = withdraw_as(early, live)

    runtime.simulate_memory_shortage(true)
    expect withdraw_as(early, live).body == first_reply.body
    expect withdraw_as(late, second).text_at("status") == "withdrawn"
    expect refusal(withdraw_as(late, second)) == "409 already_done"
  })
}

// A withdrawal shows what the check for room said, since a full server doesn't keep its reply. The
// store itself refuses other writes in a simulated shortage, so test/ordinary_callers.stet has
// those.
test "the memory that a large change is using doesn't make the server full" {
  large_change = each("revoke a loan", "revoke a permit", "set a max_length")
  with_server(() => {
    Sample { acme, birch, top, piece, .. } = set_up_sample()
    _ = add_open_requests(birch, piece)
    (live, permit_id) = (acme.announce(top, "198.18.32.0/24"), birch.permits[usual_origin])
    keyed = with_key(acme.client)

    set_disk_fault(:slow(2s))
    (changed, _, withdrawn) = tasks.all(
      () => match large_change {
        "revoke a loan" => revoke_delegation(piece)
        "revoke a permit" => revoke_permit(permit_id)
        else => amend(piece, 25)
      },
      () => {
        wait(500ms)
        runtime.simulate_memory_shortage(true)
        wait(1s)
        runtime.simulate_memory_shortage(false)
      },
      () => {
        wait(1s)
        withdraw_as(keyed, live)
      },
    )

    expect changed.status() == 200 and withdrawn.status() == 200
    expect withdraw_as(keyed, live).body == withdrawn.body
  })
}
