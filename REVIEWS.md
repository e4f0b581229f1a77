# Reviews

## 2027-01-07, at 8b1835f

### Bugs

**1. A customer can stop its own revocation, by not reading the replies to its lists.**

- Input: start with `STET_MEMORY=512M`, which README.md says is enough for one grant at its quota.
  Grant an IPv6 /32, lend five /48s from it, and have the borrowers announce 49,990 /112s in all.
  Restart. The server isn't full, and `POST /customers` gets 201. One borrower opens 300
  connections, sends `GET /requests?limit=1000` 20 times on each (a reply is 354 KB), and reads
  nothing. After 15 s, an operator sends `POST /delegations/:id/revoke` for the grant.
- Right answer: 200, with all of it withdrawn, as it is in 3 s without those connections. Rule 8 of
  NOTES.md and README.md both say that the server keeps enough memory to revoke everything.
- It did: 500 `unsure`, and the log says that the revocation "went over its memory limit". The
  grant stayed live, and `GET /roas` still had all 49,990. Retries failed for about a minute, even
  after the borrower's token was replaced, and then one got 200. With 400 requests on each
  connection, read at 64 KB a second, they failed for over 100 s.
- With 70,695 announcements, it got 507 `over_memory` instead. There, 1,500 connections with one
  request each and a 2 KB receive buffer did it too, and 100 with 20 each didn't. It didn't happen
  in two tries at `1G`. Nothing was lost or half done.

### Gaps for the owner to decide
README.md or NOTES.md names each of these. All were seen on the built server.

- **A customer can keep its `max_length` from being lowered.** One pending /24, or a loan of a /24
  to itself, makes setting 20 get 409 `longer_in_use`. It can ask again after each rejection, with
  nobody's approval. The refusal doesn't say what's in the way, and no list filters by delegation.
  This bears on the open question in NOTES.md.
- **Borrowers share their grant's quota.** Once it was used up, a borrower with room in its own
  quotas got 409. A lender who had freed one place could also tell that its borrower had taken it,
  and for a loan of a single address, that gives away the prefix. SPEC.md says that customers never
  see each other's requests.
- **A journal that's cut short undoes an acknowledged revocation.** After a kill, with the last 20
  bytes of its text removed, the server started with the delegation live, and only logged it.
- **Changing a large grant's `max_length` can outrun the advice on disk space.** With 49,990 loans,
  each change wrote about 12 MB, and 40 in a row took the folder from 15 MB to 422 MB. README.md
  asks for 100 MB free at the start of that, and says that a revocation fails on a full disk. A
  full disk itself wasn't tried.
- **One unread export holds up the next,** which took 59 s in place of 0.2 s. Only an operator can
  cause that.

### Tried, with nothing found
- 36,000 random writes by operators and customers against a separate model, with kills between.
  The errors, every caller's pages of delegations and requests, and the export all matched. They
  included /0, single addresses and IPv4-mapped blocks.
- Odd prefixes, numbers, names, cursors and export filters. Strangers, replaced tokens, other
  customers' ids, repeats under a key across a restart, and a second server on the same folder.
- 200 races of a lower `max_length` with a request and a loan, and a chain of 128 loans.
- Kills during the largest revocation, restarts at 512M when full, and revoking seven grants at
  once with 325,000 announcements at 1G.
- Changing a `max_length`, exporting and revoking in each of the three older kinds of data.
