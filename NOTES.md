# Notes

## Open questions about the spec
There are none.

## What must always hold
1. Nobody announces, or waits to announce, addresses outside a live delegation that they hold, or from an origin that they have no live permit for.
2. No pending or live prefix is longer than any delegation above it allows.
3. Nobody lends addresses that they don't hold, or that they've already lent.
4. No request, approval or loan leaves anyone newly announcing, or waiting to announce, a prefix inside addresses that they've lent on. So with data that began under this rule, no prefix is ever live for two customers.
5. Revoking a delegation or a permit ends everything that depends on it, all at once, and nothing else. Withdrawing an announcement ends just that one.
6. Only an operator gives a permit, approves, rejects, revokes or changes a `max_length`. Only an operator or its own customer withdraws an announcement.
7. The record names whoever really granted, permitted, decided, withdrew, revoked or last changed a `max_length`, and when. None of that is rewritten or lost, except that `amended` follows the latest change.
8. A delegation keeps its id, holder, prefix and parent for good.
9. A customer never sees another customer's requests, and neither a withdrawal nor a refusal under rule 4 tells it anything about them.
10. The export authorizes exactly the live announcements that have an origin.
11. Whatever the server has accepted, an operator can revoke in one step, however slowly other callers send or read, and however many connections they hold. So no grant or permit grows too large for that, and the server keeps the memory for it.
    - **This has one limit.** A full server still replaces a token under an idempotency key, since a leaked token must always be replaceable. Each such key takes about 270 bytes of that memory, so enough of them stop a revocation. README.md gives the cure.
12. A revocation alone never makes anyone's write get 507 `server_full`. If revocations leave more memory behind than README.md allows for, rule 11 comes first, and the server is full until it's restarted.

## Other rules

### Delegations and permits
- A prefix needs its length, and may have no bits set past it. IPv4 and IPv6 are separate, so `::ffff:10.0.0.0/104` isn't `10.0.0.0/8`. Private and reserved ranges can be lent like any other.
- A delegation's `max_length` is at least its own length, and at most 32, or 128 in IPv6. A loan may state a longer one than a delegation above it.
- A loan needs no approval, and may be to any customer, including the lender. A lender who holds its own loan still gets `lent_onward` under the parent, and can ask under the loan instead.
- A grant or a loan gets 409 `already_lent` if it overlaps another live one from the same source.
- A customer has at most one live permit for an origin. Several customers may have the same origin, and a borrower doesn't inherit its lender's permits.
- Revoked addresses can be lent again, and a revoked origin permitted again. That makes a new delegation or permit, and revives nothing.

### Requests
- A request depends on the delegation that it names, even if the customer holds another that covers the prefix.
- A prefix's requests from different origins are decided, withdrawn and counted separately. A customer may ask again after a rejection or a withdrawal.
- A customer can't take back a pending request. Rows are kept for ever, so one who could would be able to fill the server alone.
- A lender's requests from before rule 4 don't hinder its borrower, or any revocation.
- A full server doesn't keep a withdrawal's reply, so a repeat under the same idempotency key gets 409 `already_done`.

### Refusals
- Deciding a request that isn't pending, or revoking what's already revoked, gets 409.
- Withdrawing a request that's pending, rejected or withdrawn gets 409 `not_announced`. Any other customer, even its lender, gets the same 404 as for an unknown id, whatever its status.
- A loan, a request or an approval is first checked for its holder, its prefix and its terms, including `already_lent` and `already_requested`. Then come `in_use` or `lent_onward`, then `origin_not_permitted`, which is the same whoever else has the origin, and last the quotas.
- Setting a `max_length` is refused in this order: 403, 400, 507 `server_full`, 404, 409 `revoked`, 422 `bad_max_length`, 409 `longer_in_use`. A full server refuses even the number that it already has.
- The export gives its 400 before it looks for the customer. A valid origin that nobody uses gives empty lists.
