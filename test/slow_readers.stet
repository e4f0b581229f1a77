// Revokes a grant at its quota while a borrower reads its lists slowly, or not at all.
import ./crowds { Crowd, Habit }
import ./network { Network, expect_no_roas, set_up_network }
import ./raw_http { head }

fn borrower_holds_lists(network: Network, list_count: Size, habit: Habit) {
  request = head("GET /requests?limit=1000", network.borrowers[0].account.token)
  crowd = Crowd { size: 300, requests: [request.repeat(list_count)], habit }
  crowd.during(15s, () => network.expect_revocation())
  expect_no_roas()
}

fn main() {
  network = set_up_network("512M")
  network.with_server(() => borrower_holds_lists(network, 20, :reads_nothing))
  network.with_server(() => borrower_holds_lists(network, 400, :reads_slowly))
}
