# Notes

## Open questions about the spec
- **Should a full server refuse to replace a token under an idempotency key?** It accepts that today, and each key takes about 270 bytes of the room that's kept for revocations. An operator's 100,000 in a day left enough at `512M`, but not at `64M`, which breaks rule 8.

## What must always hold
1. Nobody announces, or waits to announce, addresses outside a live delegation that they hold.
2. No pending or live prefix is longer than any delegation above it allows.
3. Revoking a delegation withdraws everything that depends on it, all at once, and nothing else.
4. Nobody lends addresses that they don't hold, or that they've already lent.
5. Only an operator approves, rejects or revokes, and a decision is never rewritten or lost.
6. A customer never sees another customer's requests, and neither a withdrawal nor a refusal under rule 9 tells it anything about them.
7. The record names whoever really granted, decided, withdrew or revoked, and when.
8. A grant never grows too large to revoke in one step, and the server never accepts so much that it has no memory left to do that.
9. No request, approval or loan leaves anyone newly announcing, or waiting to announce, a prefix inside addresses that they've lent on. So with data that began under this rule, no prefix is ever live for two customers.
10. Withdrawing ends that one announcement and nothing else. Only an operator or its own customer can do it, and the record says for good who did, and when.
11. Nobody announces, or waits to announce, from an origin that they have no live permit for. Only operators give or revoke permits, and the record says for good who did, and when.
12. Revoking a permit always fits in one step, and ends all that depends on it and nothing else.
13. The export authorizes exactly the live announcements that have an origin.
14. Only an operator changes a `max_length`, and `amended` says who last did, and when.
15. A delegation keeps its id, holder, prefix, parent and `granted` for good.
16. Whatever the server has accepted, an operator can revoke, however slowly other callers send or read, and however many connections they hold.
17. A revocation alone never makes anyone's write get 507 `server_full`.

## Other rules
- A request names the delegation that it's made under, and depends on that one, even if the customer holds another that covers the prefix.
- A prefix needs its length, and may have no bits set past it. IPv4 and IPv6 are separate, so `::ffff:10.0.0.0/104` isn't `10.0.0.0/8`. Private and reserved ranges can be lent like any other.
- A delegation's `max_length` is at least its own length, and at most 32, or 128 in IPv6. A loan may state a longer one than a delegation above it, but the shorter still binds.
- A loan's own prefix has to respect the maximum lengths above it. It needs no approval, and may be to any customer, including the lender.
- A loan gets 409 `already_lent` if it overlaps another live loan from the same delegation, or from the provider.
- A request gets 409 `lent_onward` if its prefix equals, or lies inside, a live loan from the delegation that it names, and so does its approval. That's so whoever holds the loan, even the lender, who can ask under the loan instead. A shorter prefix that covers a loan is allowed.
- A loan gets 409 `in_use` if a pending or announced request under the delegation that it comes from equals it or lies inside it.
- `lent_onward` and `in_use` come after the other checks of the holder, the prefix and the terms, including `already_requested` and `already_lent`, and before the quotas.
- Requests that were stored before rule 9 may break it, and stay as they are. A pending one can be rejected, but not approved while the loan is live. A live one can be withdrawn. They don't hinder the borrower or any revocation.
- Only an operator revokes a loan or ends a pending request. Rows are kept for ever, so a customer who could take back its pending requests could fill the server alone.
- Withdrawing a request that's pending, rejected or withdrawn gets 409 `not_announced`. Any other customer, even its lender, gets the same 404 as for an unknown id, whatever its status.
- A withdrawal keeps the request's `decision`, and a later revocation leaves its record alone. It frees the request's place in the grant's quota, and works when the server's memory is full. Its reply isn't kept then, so a repeat under the same idempotency key gets 409 `already_done`.
- Of a delegation's terms, only `max_length` can be changed. For the others, revoke it and lend the addresses again, which revives nothing.
- Lowering a `max_length` ends nothing. It gets 409 `longer_in_use` while a pending request, an announcement or a live loan beneath the delegation has a longer prefix.
- A new `max_length` counts at once in the `longest_allowed` of every live loan beneath it, and leaves their own `max_length` and `amended` alone. A revoked loan keeps the `longest_allowed` that it had when it was revoked.
- Setting a `max_length` is refused in this order: 403, 400, 507 `server_full`, 404, 409 `revoked`, 422 `bad_max_length`, 409 `longer_in_use`. Setting the number that it already has changes nothing, not even `amended`, but a full server refuses that too.
- A customer has a prefix pending or announced at most once for each origin. Each is decided, withdrawn and counted separately. It may ask again after a rejection or a withdrawal.
- A customer has at most one live permit for an origin. Several customers may have the same origin, and a borrower doesn't inherit its lender's permits.
- A request, or its approval, gets 422 `origin_not_permitted` unless its customer has a live permit for its origin. That comes after every other refusal but the quotas, and is the same whoever else has the origin.
- Requests that were stored before there were origins have none. They need no permit, outlast the revocation of any permit, and don't stop the same prefix being asked for with an origin.
- Revoking a permit withdraws its customer's pending and announced requests with that origin, under every grant, and keeps their decisions. Permitting the origin again makes a new permit, and revives nothing. Revoking a delegation leaves permits alone.
- The export refuses a parameter that's unknown, empty or given twice with 400, before it looks for the customer. A valid origin that nobody uses gives empty lists.
- Deciding a request that isn't pending, or revoking a delegation or a permit that's already revoked, gets 409.
- If revocations leave more memory behind than README.md allows for, rule 8 comes before rule 17, and the server is full until it's restarted.
- A customer may have 10,000 pending requests and 10,000 live loans to others or itself. Past that, it gets 409.
- A permit may have 50,000 pending and announced requests, so that it can always be revoked in one step. Past that, a request gets 409.
- One grant of the provider's may have 50,000 live delegations, announcements and pending requests in all, so that it can always be revoked in one step. Past that, a loan or a request gets 409. Everyone under the grant shares this limit, and README.md says what that gives away. A revocation in one step matters more, and an operator can revoke a borrower who fills it.
