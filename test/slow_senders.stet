// Revokes a grant at its quota while other callers leave their requests unfinished. These are the
// very crowds that once stopped a revocation. Their 65,000-byte bodies and 30,000-byte headers are
// now past the size limits, so this checks that refusing them frees the memory. any_crowd.stet
// sends the largest requests that are inside the limits.
import ./built { operator_token }
import ./crowds { Crowd }
import ./network { Network, expect_no_roas, set_up_network }
import ./raw_http { head, post_anew }

fn stranger_never_finishes(network: Network, size: Size, line: Str) {
  request = head(line, token: none, body_size: 65_000, padding: 30_000) + " ".repeat(64_000)
  crowd = Crowd { size, requests: [request], habit: :sends_a_space_every(100ms), reconnects: true }
  crowd.during(4s, () => {
    network.expect_cedar_served("10.255.0.0/24")
    network.expect_revocation()
  })

  expect_no_roas()
}

fn borrower_never_finishes(network: Network) {
  birch = network.borrowers[0]
  line = "POST /delegations/{birch.delegation}/requests"
  request = head(line, birch.account.token, body_size: 65_000) + " ".repeat(64_000)
  Crowd { size: 4_000, requests: [request], habit: :sends_a_space_every(10s) }.during(4s, () => {
    status = post_anew(operator_token, "/customers/{birch.account.id}/token")
    if status != 200 { panic("replacing the token got {status}") }
    network.expect_revocation()
  })

  expect_no_roas()
}

fn main() {
  network = set_up_network("512M")
  network.with_server(() => stranger_never_finishes(network, 2_000, "GET /healthz"))
  network.with_server(() => stranger_never_finishes(network, 8_000, "POST /customers"))
  network.with_server(() => borrower_never_finishes(network))
}
