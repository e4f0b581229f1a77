// The sample data that the scripts share: customers, and the blocks that they hold.
import web
import ./built { Account, add_customer, add_grant, add_loan, client }

// A customer, and the delegation that it holds. Each of its addresses begins with `net`.
pub data Holder { account: Account, delegation: Text, net: Text }

pub fn Holder.client(self) -> web.Client { client(@account.token) }

// Grants the customer an IPv6 /32, whose `net` is such as "2001:db8".
pub fn grant_net(
  operator: web.Client,
  account: Account,
  net: Str,
  max_length: Int = 128,
) -> Holder {
  Holder { account, delegation: add_grant(operator, account, "{net}::/32", max_length), net }
}

// New customers, each with a grant of its own. The first has 2001:`first`::/32, and so on.
pub fn add_holders(operator: web.Client, count: Size, first: Int = 0) -> List<Holder> {
  List.filled_by(count, n => grant_net(operator, add_customer(operator), "2001:{first + n}"))
}

// A customer may have 10,000 loans or pending requests, so it takes five to fill a grant's quota.
pub const borrower_count = 5

// Lends a /48 of the holder's /32 to each of that many new customers.
pub fn Holder.add_borrowers(self, operator: web.Client, max_length: Int = 128) -> List<Holder> {
  List.filled_by(borrower_count, number => {
    (account, net) = (add_customer(operator), "{@net}:{number}")
    loan = add_loan(@client(), @delegation, account, "{net}::/48", max_length)
    Holder { account, delegation: loan, net }
  })
}
