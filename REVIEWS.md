# Reviews

The three bugs below have since been fixed, and the log now has each saved `max_length`. README.md
gives the limit on idempotency keys, and NOTES.md has the owner's rule on lowering a `max_length`.

## 2027-01-07, at 8b1835f

### Bugs

**1. A customer can stop its own revocation, by not reading the replies to its lists.**

- Input: start with `STET_MEMORY=512M`, which README.md says is enough for one grant at its quota.
  Grant an IPv6 /32, lend five /48s from it, and have the borrowers announce 49,990 /112s in all.
  Restart. The server isn't full, and `POST /customers` gets 201. One borrower opens 300
  connections, sends `GET /requests?limit=1000` 20 times on each (a reply is 354 KB), and reads
  nothing. After 15 s, an operator sends `POST /delegations/:id/revoke` for the grant.
- Right answer: 200, with all of it withdrawn, as it is in 3 s without those connections. Rule 8 of
  NOTES.md and README.md both say that the server keeps enough memory to revoke everything.
- It did: 500 `unsure`, and the log says that the revocation "went over its memory limit". The
  grant stayed live, and `GET /roas` still had all 49,990. Retries failed for about a minute, even
  after the borrower's token was replaced, and then one got 200. With 400 requests on each
  connection, read at 64 KB a second, they failed for over 100 s.
- With 70,695 announcements, it got 507 `over_memory` instead. There, 1,500 connections with one
  request each and a 2 KB receive buffer did it too, and 100 with 20 each didn't. It didn't happen
  in two tries at `1G`. Nothing was lost or half done.

### Gaps for the owner to decide
README.md or NOTES.md names each of these. All were seen on the built server.

- **A customer can keep its `max_length` from being lowered.** One pending /24, or a loan of a /24
  to itself, makes setting 20 get 409 `longer_in_use`. It can ask again after each rejection, with
  nobody's approval. The refusal doesn't say what's in the way, and no list filters by delegation.
  This bears on the open question in NOTES.md.
- **Borrowers share their grant's quota.** Once it was used up, a borrower with room in its own
  quotas got 409. A lender who had freed one place could also tell that its borrower had taken it,
  and for a loan of a single address, that gives away the prefix. SPEC.md says that customers never
  see each other's requests.
- **A journal that's cut short undoes an acknowledged revocation.** After a kill, with the last 20
  bytes of its text removed, the server started with the delegation live, and only logged it.
- **Changing a large grant's `max_length` can outrun the advice on disk space.** With 49,990 loans,
  each change wrote about 12 MB, and 40 in a row took the folder from 15 MB to 422 MB. README.md
  asks for 100 MB free at the start of that, and says that a revocation fails on a full disk. A
  full disk itself wasn't tried.
- **One unread export holds up the next,** which took 59 s in place of 0.2 s. Only an operator can
  cause that.

### Tried, with nothing found
- 36,000 random writes by operators and customers against a separate model, with kills between.
  The errors, every caller's pages of delegations and requests, and the export all matched. They
  included /0, single addresses and IPv4-mapped blocks.
- Odd prefixes, numbers, names, cursors and export filters. Strangers, replaced tokens, other
  customers' ids, repeats under a key across a restart, and a second server on the same folder.
- 200 races of a lower `max_length` with a request and a loan, and a chain of 128 loans.
- Kills during the largest revocation, restarts at 512M when full, and revoking seven grants at
  once with 325,000 announcements at 1G.
- Changing a `max_length`, exporting and revoking in each of the three older kinds of data.

## 2027-01-07, at 3847130

The code is the same as in the review above, so its bug is still open.

### Bugs

**1. A stranger with no token can stop a large revocation, by not finishing its requests.** The harm
is that of the bug above, but this needs no account and no list.

- Input: start with `STET_MEMORY=512M`, with one grant that has five loans and 49,990 announcements.
  `POST /customers` gets 201, so it isn't full. With no `Authorization` header, open 4,000
  connections. On each, send `POST /customers` with one 30,000-byte header and
  `Content-Length: 65000`, then 64,000 spaces, and then one more every 10 s. After 4 s, an operator
  sends `POST /delegations/:id/revoke` for the grant.
- Right answer: 200, with all of it withdrawn, as it is in 3 s without those connections. Rule 8 of
  NOTES.md and README.md both say that the server keeps enough memory to revoke everything.
- It did: 500 `unsure`, and the log says that the revocation "went over its memory limit".
  `GET /roas` still had all 49,990. With 63,990 announcements stored, retries failed for a minute.
- A stranger can keep it up. With `GET /healthz` in place of the POST, a space about every 0.1 s,
  and each connection reopened when it's closed (some 6,000 a second), all nine tries in 95 s got
  503 `unavailable`. `POST /customers` got 507 too. 2,000 connections were enough. At `1G`, 8,000
  stopped the first try but not the second, and at `2G`, 16,000 didn't stop it.
- A borrower needn't reconnect, and **replacing its token doesn't end it.** With its token, no long
  header and `POST /delegations/:id/requests` on the 4,000 connections, all nine tries in 185 s got
  500, though the token was replaced after the first. 2,000 weren't enough, nor 8,000 at `1G`.
- Nothing was lost or half done, and it got 200 once the connections were closed. Revoking one loan
  of 9,998 announcements worked during the stranger's runs. No proxy was in front.

**2. During a large revocation, other customers are told that the server is full when it isn't.**

- Input: the same data at `512M`, with no idle connections. While an operator revokes the grant,
  another customer asks for a new /24 under a grant of its own, every 0.1 s.
- Right answer: 201 for each, as it is just before and just after. SPEC.md says that a revocation
  leaves unrelated things alone, and README.md gives 507 `server_full` only for a server that's
  full and needs a higher limit.
- It did: the three to five requests that were sent in about the last half second of the revocation
  got 507 `server_full`, in three runs of three. It didn't happen with this data at `640M` or `1G`.

### Gaps for the owner to decide
- **An operator who has used 100,000 idempotency keys in a day can't revoke under a key.** It gets
  429 `too_many`, and the same call with no key gets 200. Approving two full grants under keys
  would about reach that. It's the library's limit, and README.md doesn't mention it.
- **The log can't put back a lost `max_length`.** README.md says to repeat those changes after a
  restore, but the log has only the delegation's id, and not the number. A busy server also puts
  several entries on one line, so only 94,491 of 99,998 writes had an `audit: attempt` of their own.

### Tried, with nothing found
- Revoking a grant or a permit at its quota whose rows are mixed among 1.2 million announcements or
  requests, or 2 million loans. Each took under 7 s.
- At a full `1G`: revoking every permit with an export beside each, then a kill and a restart, and
  revoking after 200,000 rejections under keys.
- Changing and revoking a grant of 49,990 amended /126 loans at `512M`, with a long operator name.
- A revocation during a flood of refused writes on 768 connections. The log had all 360,002 writes.
- Upgrading a full `512M` server from before origins and revoking everything, and going back to the
  two older programs, which refused only the data that they'd have lost.
- Journal files that were removed, emptied, cut to 5 MB or partly zeroed between runs. It lost
  nothing, or refused to start. A linked data folder worked, and a write to one that had been
  removed or replaced while in use got 503.
- A revocation that didn't fit under a limit on file size. It got 507 `full`, changed nothing, and
  worked once the limit was lifted. A disk that's really full still hasn't been tried.
- HEAD, HTTP/1.0 and encoded names on the export, unknown and repeated JSON fields, very long ids
  and keys, and repeats of the replies that have a token.
