// Changes that meet a crash, a power failure or a disk fault.
import server/scenarios
import ./sample { Sample, add_open_requests, set_up_sample, strict_grants }
import ./scenes {
  amend, announced, column, operator, revoke_delegation, revoke_permit, statuses, usual_origin,
  with_key, with_server, withdraw_as,
}

with scenarios

test "whatever fails, a revocation is whole or absent, and is kept once acknowledged" {
  with_server(() => {
    Sample { birch, top, piece, .. } = set_up_sample()
    _ = add_open_requests(birch, piece)
    reply = simulate(() => revoke_delegation(top))

    after = statuses().join(" ")
    if after == "live live live approved pending" {
      expect reply.end is not :status(200) and announced() == ["198.18.16.0/24"]
    } else {
      expect after == "revoked live revoked withdrawn withdrawn" and announced().is_empty()
    }
  })
}

test "whatever fails, a permit's revocation is whole or absent, and is kept once acknowledged" {
  with_server(() => {
    Sample { birch, piece, .. } = set_up_sample()
    _ = add_open_requests(birch, piece)
    id = birch.permits[usual_origin]
    reply = simulate(() => revoke_permit(id))

    (after, roa_count) = (statuses().join(" "), operator().get("/roas").int_at("roas.size"))
    if operator().get("/permits/{id}").text_at("status") == "live" {
      expect reply.end is not :status(200)
        and after == "live live live approved pending"
        and roa_count == 1
    } else {
      expect after == "live live live withdrawn withdrawn" and roa_count == 0
    }
  })
}

test "whatever fails, an acknowledged approval is kept, and a retry is safe" {
  with_server(() => {
    Sample { birch, piece, .. } = set_up_sample()
    (_, pending) = add_open_requests(birch, piece)
    keyed = with_key(operator())
    reply = simulate(() => keyed.post("/requests/{pending}/approve", ""))
    if reply.end is :status(200) {
      expect operator().get("/requests/{pending}").body == reply.body
    }

    expect keyed.post("/requests/{pending}/approve", "").status() == 200
    expect announced() == ["198.18.16.0/24", "198.18.17.0/24"]
  })
}

test "whatever fails, an acknowledged withdrawal is kept, and a retry is safe" {
  with_server(() => {
    Sample { birch, piece, .. } = set_up_sample()
    (live, _) = add_open_requests(birch, piece)
    keyed = with_key(birch.client)
    reply = simulate(() => withdraw_as(keyed, live))
    if reply.end is :status(200) { expect operator().get("/requests/{live}").body == reply.body }

    expect withdraw_as(keyed, live).status() == 200
    expect statuses().join(" ") == "live live live withdrawn pending"
  })
}

test "whatever fails, a new max_length is whole or absent, and is kept once acknowledged" {
  with_server(() => {
    top = set_up_sample(strict_grants).top
    reply = simulate(() => amend(top, 26))

    listed = operator().get("/delegations")
    limits = column(listed, "longest_allowed").join(" ")
    if listed.json_at("items.0.amended") == "null" {
      expect reply.end is not :status(200) and limits == "22 40 22"
    } else {
      expect limits == "26 40 24"
    }
  })
}
