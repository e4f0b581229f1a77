# Notes

## Open questions about the spec
- **May a lender still announce addresses that it has lent onward?** It may, since it still holds its own delegation. The request depends only on that delegation and those above it, so the borrower's maximum length doesn't bind it. Two customers can then have the same prefix live, if an operator approves both. Refusing the second request would tell one customer of the other's.
- **May the same addresses be lent twice?** No. A loan is refused if it overlaps another live loan from the same delegation, or from the provider.
- **May a customer revoke a loan that it made, or take back its own request?** No, since the spec only has operators ending things. An approved announcement ends only when a delegation that it depends on is revoked.

## What must always hold
1. Nobody announces, or waits to announce, addresses outside a live delegation that they hold.
2. No pending or live prefix is longer than any delegation above it allows.
3. Revoking a delegation withdraws everything that depends on it, all at once, and nothing else.
4. Nobody lends addresses that they don't hold, or that they've already lent.
5. Only an operator approves, rejects or revokes, and a decision is never rewritten or lost.
6. A customer never sees another customer's requests.
