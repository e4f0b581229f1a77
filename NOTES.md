# Notes

## Open questions about the spec
- **May a full grant show that other customers have requests?** For now it does. Everyone under a grant shares its quota of 50,000, so someone near that limit can count the others' open rows and notice one being added or ended. That gives away its prefix if the loan allows only one. Three customers can also fill a grant with no approval, and so block everyone else under it until an operator rejects or revokes their rows. Closing this would take either a small fixed share for each delegation, which would refuse far sooner, or a revocation that isn't saved as one change.
- **May a lender still announce addresses that it has lent onward?** It may, since it still holds its own delegation. The request depends only on that delegation and those above it, so the borrower's maximum length doesn't bind it. Two customers can then have the same prefix live, if an operator approves both. The lender can even announce a longer prefix than its borrower may, which would draw the borrower's traffic, and nothing warns the operator who approves it. Refusing the second request would tell one customer of the other's, but a lender could be refused all addresses that it has lent, which it already knows.
- **May the same addresses be lent twice?** No. A loan is refused if it overlaps another live loan from the same delegation, or from the provider.
- **May a customer revoke a loan that it made, or take back its own request?** No, since the spec only has operators ending things. An approved announcement ends only when a delegation that it depends on is revoked, so undoing one mistaken approval takes down everything else under that delegation too.

## What must always hold
1. Nobody announces, or waits to announce, addresses outside a live delegation that they hold.
2. No pending or live prefix is longer than any delegation above it allows.
3. Revoking a delegation withdraws everything that depends on it, all at once, and nothing else.
4. Nobody lends addresses that they don't hold, or that they've already lent.
5. Only an operator approves, rejects or revokes, and a decision is never rewritten or lost.
6. A customer never sees another customer's requests.
7. The record names whoever really granted, decided or revoked, and when.
8. A grant never grows too large to revoke in one step, and the server never accepts so much that it has no memory left to do that.

## Other rules
- A request names the delegation that it's made under, and depends on that one, even if the customer holds another that covers the prefix.
- A prefix needs its length, and may have no bits set past it. IPv4 and IPv6 are separate, so `::ffff:10.0.0.0/104` isn't `10.0.0.0/8`. Private and reserved ranges can be lent like any other.
- A delegation's `max_length` is at least its own length, and at most 32, or 128 in IPv6. A loan may state a longer one than a delegation above it, but the shorter still binds.
- A loan's own prefix has to respect the maximum lengths above it. It needs no approval, and may be to any customer, including the lender.
- A delegation's terms can't be changed. Revoke it and lend the addresses again, which revives nothing.
- A customer has a prefix pending or announced at most once. It may ask again after a rejection or a withdrawal.
- Deciding a request that isn't pending, or revoking a delegation that's already revoked, gets 409.
- A customer may have 10,000 pending requests and 10,000 live loans to others or itself. Past that, it gets 409.
- One grant of the provider's may have 50,000 live delegations, announcements and pending requests in all, so that it can always be revoked in one step. Past that, a loan or a request gets 409. Everyone under the grant shares this limit.
