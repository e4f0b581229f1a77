import server/scenarios
import ../sample { Sample, set_up_sample, two_origins_each }
import ../scenes {
  created, decide, operator, refusal, revoke_delegation, revoke_permit, with_server, withdraw_as,
}

with scenarios

fn set_up_announcements() -> Sample {
  sample = set_up_sample(two_origins_each)
  Sample { acme, birch, top, top_v6, piece, .. } = sample
  _ = acme.announce(top_v6, "2001:db8::/32", 64500)
  _ = acme.announce(top, "198.18.0.0/16", 64500)
  _ = created(acme.ask(top, "198.18.1.0/24", 64500))
  for origin in [64510, 64501] { _ = birch.announce(piece, "198.18.16.0/20", origin) }
  sample
}

const all_roas: List<Text> = [
  `{"asn":64500,"prefix":"198.18.0.0/16","maxLength":16}`,
  `{"asn":64501,"prefix":"198.18.16.0/20","maxLength":20}`,
  `{"asn":64510,"prefix":"198.18.16.0/20","maxLength":20}`,
  `{"asn":64500,"prefix":"2001:db8::/32","maxLength":32}`,
]

// The export that has just the ROAs at these positions.
fn export_of(positions: [Int]) -> Text {
  `{"roas":[` + positions.map(at => all_roas[at]).join(",") + `],"without_origin":[]}`
}

test "the export has each live announcement, and can be narrowed" {
  with_server(() => {
    acme = set_up_announcements().acme
    expect operator().get("/roas").body == export_of([0, 1, 2, 3])
    expect operator().get("/roas?customer={acme.id}").body == export_of([0, 3])
    expect operator().get("/roas?origin=64510").body == export_of([2])
    expect operator().get("/roas?customer={acme.id}&origin=64510").body == export_of([])
    expect operator().get("/roas?origin=64500&customer={acme.id}").body == export_of([0, 3])
    expect operator().get("/roas?%6Frigin=64510").body == export_of([2])
    expect operator().get("/roas?origin=7").body == export_of([])
    expect acme.client.get("/roas").status() == 403
  })
}

test "a slip never widens the export's filter" {
  with_server(() => {
    expect refusal(operator().get("/roas?customer=nobody")) == "422 unknown_customer"
    expect refusal(operator().get("/roas?customer=%20")) == "422 unknown_customer"
    for query in [
      "origin=0", "origin=23456", "origin=65535", "origin=4294967295", "origin=64500.5",
      "origin=AS64500", "origin=null", "origin=", "origin=%20", "origin", "customer=", "customer",
      "orgin=64500", "Origin=64500", "=64500", "origin=64500&limit=1", "origin=64500&origin=64510",
      "origin=64500&origin=", "customer=a&customer=b", "customer=nobody&orgin=1",
    ] {
      expect operator().get("/roas?{query}").status() == 400
    }
  })
}

test "a ROA ends with its announcement" {
  with_server(() => {
    Sample { acme, birch, top_v6, .. } = set_up_announcements()
    own = acme.client.get("/requests")
    _ = decide(own.text_at("items.2.id"), "reject")
    _ = withdraw_as(acme.client, own.text_at("items.1.id"))
    expect operator().get("/roas").body == export_of([1, 2, 3])
    _ = revoke_permit(birch.permits[64510])
    expect operator().get("/roas").body == export_of([1, 3])
    _ = revoke_delegation(top_v6)
    expect operator().get("/roas").body == export_of([1])
  })
}
