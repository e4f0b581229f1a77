// Tests on the data folders of older programs, without the files that a start makes again.
import server/scenarios
import ./sample { Sample }
import ./scenes {
  Account, add_customer, amend, announced, column, created, decide, operator, permit, refusal,
  revoke_delegation, revoke_permit, sign_in_again, with_server_on, withdraw_as,
}

with scenarios

fn with_data_folder(folder: [(Str, [u8])], scene: fn()) {
  files = folder.map(((name, bytes)) => ("data/{name}", bytes))
  with_server_on(files.map(file => (file.0[..], file.1)), scene)
}

// ## From the last program that let lenders announce what they had lent

// Acme holds `top`, 198.18.0.0/16. It has lent Birch `piece`, 198.18.16.0/20, and itself `kept`,
// 198.18.64.0/20. Its requests are all under `top`, and inside those loans.
data BeforeLentOnward {
  acme: Account,
  birch: Account,
  top: Text,
  piece: Text,
  kept: Text,
  live: Text,     // 198.18.16.0/22
  pending: Text,  // 198.18.20.0/24
  // Birch announced 198.18.128.0/20 under another loan, until Olga revoked that.
  revoked: Text,
  withdrawn: Text,
}

const before_lent_onward: [(Str, [u8])] = embed "data_before_lent_onward/"

fn with_data_before_lent_onward(scene: fn(BeforeLentOnward)) {
  with_data_folder(before_lent_onward, () => {
    [acme, birch] = ids("/customers") else panic("it has two customers")
    [top, piece, revoked, kept] = ids("/delegations") else panic("it has four delegations")
    [live, pending, withdrawn, _] = ids("/requests") else panic("it has four requests")
    scene(BeforeLentOnward {
      acme: sign_in_with_permit(acme),
      birch: sign_in_with_permit(birch),
      top,
      piece,
      kept,
      live,
      pending,
      revoked,
      withdrawn,
    })
  })
}

fn sign_in_with_permit(id: Str) -> Account {
  account = sign_in_again(id)
  _ = created(permit(account, 64500))
  account
}

fn ids(path: Str) -> List<Text> { column(operator().get(path), "id") }

test "data from before `lent_onward` opens, and its requests stay as they were" {
  with_data_before_lent_onward(stored => {
    expect announced() == ["198.18.16.0/22"]
    expect column(operator().get("/requests"), "status").join(" ")
      == "approved pending withdrawn pending"
    expect stored.birch.client.get("/requests/{stored.withdrawn}").json_at("withdrawal")
      == `{"delegation":"`
        + stored.revoked
        + `","permit":null,"by":"olga","at":"2027-01-06T09:35:49.871Z"}`
  })
}

test "a lender's old requests inside a loan can only be ended, and hinder nobody" {
  (step_count, revokes_top) = (each(0..=5), each(false, true))
  with_data_before_lent_onward(stored => {
    BeforeLentOnward { acme, birch, top, piece, live, pending, .. } = stored
    for step in 0..step_count {
      match step {
        0 => expect refusal(decide(pending, "approve")) == "409 lent_onward"
        1 => expect decide(pending, "reject").status() == 200
        2 => _ = created(birch.ask(piece, "198.18.16.0/22"))
        3 => {
          expect decide(ids("/requests").last() else "", "approve").status() == 200
          expect announced() == ["198.18.16.0/22", "198.18.16.0/22"]
        }
        else => expect withdraw_as(acme.client, live).status() == 200
      }
    }

    // Acme's announcement depends on `top` alone.
    expect revoke_delegation(if revokes_top { top } else { piece }).status() == 200
    expect ids("/announcements") == if revokes_top or step_count == 5 { [] } else { [live] }
  })
}

test "a lender's old request can be approved once the loan is revoked" {
  with_data_before_lent_onward(stored => {
    expect revoke_delegation(stored.piece).status() == 200
    expect decide(stored.pending, "approve").status() == 200
  })
}

test "a lender's old requests don't stop the borrower from lending onward, even if it's the lender" {
  with_data_before_lent_onward(stored => {
    BeforeLentOnward { acme, birch, piece, kept, .. } = stored
    _ = created(birch.lend(piece, acme, "198.18.16.0/21", 22))

    // The old request, for 198.18.65.0/24, doesn't hide one that's really in the way.
    _ = created(acme.ask(kept, "198.18.66.0/24"))
    expect refusal(acme.lend(kept, birch, "198.18.64.0/22", 24)) == "409 in_use"
    _ = created(acme.lend(kept, birch, "198.18.64.0/23", 24))
  })
}

test "a lender's old requests inside a loan don't stop the loan's max_length being changed" {
  with_data_before_lent_onward(stored => {
    for length in [28, 20] { expect amend(stored.piece, length).status() == 200 }
    expect announced() == ["198.18.16.0/22"]
  })
}

// ## From the last program that had no origins

// Acme holds 198.18.0.0/16. It has 198.18.1.0/24 live and 198.18.2.0/24 pending, and Olga has
// withdrawn its 198.18.3.0/24.
const before_origins: [(Str, [u8])] = embed "data_before_origins/"

test "data from before origins opens, and its requests stay as they were" {
  with_data_folder(before_origins, () => {
    listed = operator().get("/requests")
    expect column(listed, "status") == ["approved", "pending", "withdrawn"]
    for at in 0..3 { expect listed.json_at("items.{at}.origin") == "null" }
    expect listed.json_at("items.2.withdrawal")
      == `{"delegation":null,"permit":null,"by":"olga","at":"2027-01-06T14:22:48.868Z"}`
    expect announced() == ["198.18.1.0/24"]
  })
}

test "a request with no origin needs no permit, and its prefix can be asked for with one" {
  with_data_folder(before_origins, () => {
    [live, pending, _] = ids("/requests") else panic("it has three requests")
    (acme, top) = (sign_in_again(ids("/customers")[0]), ids("/delegations")[0])
    expect decide(pending, "approve").status() == 200
    without_origin = `[{"id":"`
      + live
      + `","prefix":"198.18.1.0/24"},{"id":"`
      + pending
      + `","prefix":"198.18.2.0/24"}]`
    expect operator().get("/roas").body == `{"roas":[],"without_origin":` + without_origin + `}`

    permit_id = created(permit(acme, 64500))
    new = acme.announce(top, "198.18.1.0/24", 64500)
    expect ids("/announcements") == [live, new, pending]
    expect operator().get("/roas?origin=64500").body
      == `{"roas":[{"asn":64500,"prefix":"198.18.1.0/24","maxLength":24}],"without_origin":[]}`
    expect operator().get("/roas?customer={acme.id}").json_at("without_origin") == without_origin
    birch = add_customer("Birch")
    expect operator().get("/roas?customer={birch.id}").json_at("without_origin") == "[]"

    expect revoke_permit(permit_id).status() == 200
    expect ids("/announcements") == [live, pending]
  })
}

test "a request with no origin is in the way of a lower max_length too" {
  with_data_folder(before_origins, () => {
    expect refusal(amend(ids("/delegations")[0], 23)) == "409 longer_in_use"
  })
}

// ## From the last program that couldn't change a max_length

// It has the sample, as `strict_grants` sets it up.
const before_amendments: [(Str, [u8])] = embed "data_before_amendments/"

test "data from before amendments opens, with nothing amended" {
  with_data_folder(before_amendments, () => {
    listed = operator().get("/delegations")
    expect listed.int_at("items.size") == 3
    for at, max_length in [22, 40, 24] {
      expect listed.int_at("items.{at}.max_length") == max_length
      expect listed.json_at("items.{at}.amended") == "null"
    }
  })
}

test "an old delegation's max_length can be raised" {
  with_data_folder(before_amendments, () => {
    [acme, birch] =
      ids("/customers").map(id => sign_in_again(id)) else panic("it has two customers")
    [top, top_v6, piece] = ids("/delegations") else panic("it has three delegations")
    stored = Sample { acme, birch, top, top_v6, piece }
    stored.expect_raise_to_help_holder()
    stored.expect_raise_to_help_borrower()
  })
}
