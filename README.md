# Route Announcement Approver

This is an HTTP service for a network provider that lends blocks of IP addresses to its customers.
Customers ask to announce addresses that they hold, which means telling other networks to send that
traffic their way, and the provider's operators approve or reject each request. When an operator
takes a block back, everything that depends on it is withdrawn in one step. The service handles IPv4
and IPv6, stores its data in a folder, and contacts no routers.

Start with [the terms](#terms) and [the example](#a-first-run). After them come [the API](#the-api),
[what's proved](#whats-proved), [what's only tested](#whats-only-tested), and what you need for
[running it in production](#running-it-in-production). NOTES.md has the finer rules.

## Terms

- A **prefix** is a block of addresses, such as `198.18.0.0/16`. The number after the slash is its
  length, and a longer prefix is a smaller block.
- A **delegation** lends a prefix to a customer, who is its holder. It's a **grant** if it comes
  from the provider, and a **loan** if a holder has lent a smaller piece of its own delegation
  onward.
- A delegation's **`max_length`** is the longest prefix that may be announced or lent anywhere
  beneath it. With 24, its holder may announce a /24, but not a /25.
- An **origin** is the number of the network (the AS) that announces a prefix. A **permit** lets one
  customer use one origin.
- A **request** asks to announce a prefix from an origin, under a delegation that the customer
  holds. Once it's approved, it's a live **announcement**.
- A **ROA** (route origin authorization) says which origin may announce a prefix. Operators export
  the live announcements in that form.

## A first run

Run these in bash, from the project's folder. First build the server, and start it on an empty
folder, with one operator named olga.

    stet build
    OPERATOR=$(od -An -N24 -tx1 /dev/urandom | tr -d ' \n')
    OPERATOR_TOKENS="olga:$OPERATOR" DATA=$(mktemp -d) tmp/main &> server.log &
    SERVER=$!
    curl -s -o /dev/null --retry 10 --retry-connrefused 127.0.0.1:8080/healthz

Then take one announcement from start to end. `api` calls the server with a token, and `field` picks
one value out of the reply.

    api() { curl -s -H "Authorization: Bearer $1" "127.0.0.1:8080$2" "${@:3}"; echo; }
    field() { grep -o "\"$1\":\"[^\"]*" | cut -d'"' -f4; }

    # Olga adds the customer Acme, grants it a block, and permits it an origin.
    acme=$(api $OPERATOR /customers --json '{"name": "Acme"}')
    acme_id=$(field id <<< "$acme")
    ACME=$(field token <<< "$acme")
    terms='{"holder": "'$acme_id'", "prefix": "198.18.0.0/16", "max_length": 24}'
    grant=$(api $OPERATOR /delegations --json "$terms" | field id)
    api $OPERATOR /customers/$acme_id/permits --json '{"origin": 64500}' | field status

    # Acme asks to announce a piece of the block, and Olga approves.
    route='{"prefix": "198.18.7.0/24", "origin": 64500}'
    request=$(api $ACME /delegations/$grant/requests --json "$route" | field id)
    api $OPERATOR /requests/$request/approve -X POST | field status
    api $OPERATOR /announcements | field prefix
    api $OPERATOR /roas

    # Olga revokes the grant, which withdraws the announcement.
    api $OPERATOR /delegations/$grant/revoke -X POST | field status
    api $ACME /requests/$request | field status
    api $OPERATOR /roas
    kill $SERVER

That prints the permit's status, and the request's. Then come the one live announcement and its ROA.
The last three lines show that the grant is revoked, the request withdrawn and the export empty.

    live
    approved
    198.18.7.0/24
    {"roas":[{"asn":64500,"prefix":"198.18.7.0/24","maxLength":24}],"without_origin":[]}
    revoked
    withdrawn
    {"roas":[],"without_origin":[]}

## The API

Send `Authorization: Bearer TOKEN`. Bodies and replies are JSON.

| Route | Who | What it does |
|-|-|-|
| `POST /customers` `{name}` | operator | Adds a customer. The reply has its `id`, and its `token`, which is shown only once |
| `POST /customers/:id/token` | operator | Replaces a customer's token |
| `GET /customers` | operator | Lists the customers |
| `GET /me` | either | The caller's `id`, `name` and `role`. A borrower gives this id to its lender |
| `POST /delegations` `{holder, prefix, max_length}` | operator | Grants a block of the provider's |
| `POST /delegations/:id/loans` `{holder, prefix, max_length}` | its holder | Lends a smaller piece onward |
| `POST /delegations/:id/max_length` `{max_length}` | operator | Raises or lowers the `max_length` of a live grant or loan |
| `POST /delegations/:id/revoke` | operator | Revokes it, with the loans, announcements and pending requests beneath it |
| `GET /delegations`, `GET /delegations/:id` | either | A customer sees those that it holds or has lent |
| `POST /customers/:id/permits` `{origin}` | operator | Lets the customer use an origin |
| `POST /permits/:id/revoke` | operator | Revokes it, with that customer's announcements and pending requests from that origin |
| `GET /permits`, `GET /permits/:id` | either | A customer sees only its own |
| `POST /delegations/:id/requests` `{prefix, origin}` | its holder | Asks to announce a prefix from an origin |
| `POST /requests/:id/approve`, `POST /requests/:id/reject` | operator | Decides a pending request |
| `POST /requests/:id/withdraw` | operator, or its customer | Ends one live announcement |
| `GET /requests?status=`, `GET /requests/:id` | either | A customer sees only its own |
| `GET /announcements` | operator | The live announcements, in the order of their addresses, and then of their origins, null first |
| `GET /roas?customer=&origin=` | operator | The live announcements as ROAs, all at once |
| `GET /healthz` | anyone | Whether the server is ready |

### Delegations

A delegation is `live` or `revoked`. Its `longest_allowed` is the least `max_length` of it and all
those above it, and stops changing once it's revoked. Its `amended` is null, or `{by, at}` for the
latest change to its own `max_length`.

Changing a `max_length` never ends anything. **A number gets 409 `longer_in_use` if a pending
request, an announcement or a live loan anywhere beneath the delegation has a longer prefix.**
Reject, withdraw or revoke those first. A customer who keeps asking can keep the number from being
lowered.

A lender keeps out of what it has lent. Asking for a prefix inside a live loan from the same
delegation, or approving one, gets 409 `lent_onward`. Lending addresses that have a pending or
announced prefix of that delegation's inside them gets 409 `in_use`. A prefix may cover a loan.

### Permits

An origin is a whole number from 1 to 4294967294, other than 23456 and 65535. A permit is `live` or
`revoked`, and asking without a live one gets 422 `origin_not_permitted`. A customer may have a
prefix once for each origin, so it can bring up a new route before it withdraws the old.

### Requests, and the record of decisions

A request is `pending`, `approved` (a live announcement), `rejected` or `withdrawn`. Nothing is
deleted. A request's `decision` says who approved or rejected it and when, and its `withdrawal` says
who ended it and when. The withdrawal also has the `delegation` or the `permit` that was revoked,
and both are null if the announcement was withdrawn alone. A delegation or a permit has `granted`
and `revocation` in the same way.

### The export

The export is `{roas, without_origin}`, as of one moment, in the order of `GET /announcements`. A
ROA is `{asn, prefix, maxLength}`, where `maxLength` is the prefix's own length. An empty, unknown
or repeated parameter gets 400. **`without_origin` has the `{id, prefix}` of each announcement that
was stored before there were origins. Routers might drop those once the ROAs are published.**

### Lists

A list is `{items, next}`. Pass `next` as `?from=` for the following page, and `?limit=` for up to
1,000 items in place of 100. On the last page, `next` is null.

### Repeating a write

A write that's repeated with the same `Idempotency-Key` header is done only once. A caller may use
100,000 keys in a day, since they stay in memory, and a new one then gets 429 `too_many`. **If a
revocation gets that, send it again with no key.** That's safe to repeat: it gets 409 `revoked` once
it's done.

### Quotas

These keep each revocation small enough for one step, and limit what a customer can store without
approval. A loan or a request that would go past one gets 409.

- A customer may have 10,000 pending requests, and 10,000 live loans to others or to itself.
- A permit may have 50,000 pending and announced requests.
- A grant may have 50,000 live delegations, announcements and pending requests in all. Everyone
  under it shares that quota, and an operator can revoke a borrower who fills it.

### Errors

An error is `{error, message}`. Malformed input gets 400, and src/refusal.stet lists the refusals,
such as 422 `outside_delegation`, 422 `too_long` and 409 `already_lent`.

Some calls wait for a turn, so that they can't hold up a revocation or take its memory. One that
waits too long gets 503 `busy`, and saves nothing.

- Changes to `max_length` are made one at a time, and each waits for up to five minutes.
- Exports are sent one at a time, and each waits behind slow readers for up to five minutes.
- Revocations are made one at a time, and a write may give up on waiting for one after 30 s.
- Lists are sent a few at a time, as [the limits on callers](#limits-on-callers) say.

## What's proved

`stet prove` checks the proofs. They're about data that began empty, and that only this server or an
earlier version of it has changed. They assume that the store and the address library work, that
sign-in is right about who is calling, and that memory and time don't run out.

**These are proved for every route,** including any that's added later (src/rules.stet,
validity.stet, lineage.stet and trespass.stet). The server also checks them on the rows of each
change, before it saves it.

- A pending or announced prefix is under a delegation that its customer holds. It lies inside that
  delegation and every one above it, and each of those is live and allows its length.
- A live delegation's `longest_allowed` is exactly the least `max_length` of it and those above it.
  A live loan's own prefix is no longer than its parent's `longest_allowed`.
- Only an operator changes a `max_length`, and only on a live delegation. `amended` says who last
  did, and when.
- A delegation keeps its id, holder, prefix, parent and `granted` for good.
- No address is lent twice. If two live delegations share one, then one was lent from the other,
  directly or through further loans.
- A lender keeps out of what it has lent. No request, approval or loan leaves it newly announcing,
  or waiting to announce, a prefix inside a live loan from the same delegation. So two customers
  never have the same prefix pending or announced, unless the data is from before `lent_onward`.
- Nothing live or pending is left beneath a revoked delegation.
- Every new request has an origin, which never changes. While it's pending or announced, its own
  customer has a live permit for that origin.
- A request is withdrawn in only three ways: its delegation is revoked, its customer's permit for
  its origin is revoked, or it's withdrawn alone.
- Only a live announcement can be withdrawn alone, and only by an operator or its own customer.
  That changes no other row.
- A customer lends only a smaller piece of a live delegation that it holds, and asks only in its own
  name.
- Only an operator grants, permits, approves, rejects or revokes. A decision, a revocation or a
  withdrawal is never rewritten, and no delegation, permit or request is deleted.
- Each `granted`, `decision`, `revocation` and `withdrawal` has the id of the caller who made it,
  and the time of that change.
- Each live delegation and each pending or announced request is recorded under the provider's grant
  that it really comes from. That the grant's quota counts them all is only tested.

**These are proved of the functions that the routes call.** The proofs stop short of the handlers,
which pass on the caller and the input, and turn the answer into JSON.

- A grant, a loan, a permit, a request, a decision, a withdrawal, a revocation or a new `max_length`
  is accepted exactly when the spec, this page and NOTES.md allow it, and is stored as asked. The
  checks before saving let each of those through. A quota, or a full or busy server, may still
  refuse it. Which error a refusal has is only tested.
- Setting a `max_length` changes only that delegation's `max_length` and `amended`, and live
  delegations' `longest_allowed`. Setting the number that it already has changes nothing.
- Revoking a delegation changes no delegation or request that doesn't come from it. That it leaves
  permits and customers alone is only tested.
- Revoking a permit withdraws exactly its customer's pending and announced requests with its origin,
  names itself in each, and changes nothing else.
- The export has a ROA for each live announcement that matches the filter and has an origin, with
  just that origin, prefix and length, and has no other ROA. `without_origin` has exactly the other
  matches. So each ROA is for addresses that some customer holds, and an origin that it may use.
  The lists' order, and that nothing comes twice, are only tested.
- A customer can fetch exactly its own requests and permits, and the delegations that it holds or
  has lent. A page of its lists has nothing else, and the searches behind those lists leave none
  out.
- The search behind `GET /announcements` finds exactly the approved requests that haven't been
  withdrawn. Turning a search into pages is only tested, here and in the other lists.
- What a customer is told doesn't depend on other customers' requests, or on how they ended
  (src/privacy.stet). That covers asking, lending, withdrawing, fetching a request, the search
  behind its list of requests, and reading its account, delegations or permits. It covers refusals
  too, except those of a quota or a full server.

## What's only tested

`stet test --scripts` runs the tests, and AGENTS.md says how to run the slower scripts in slow/.

- The quotas are checked on each change, and tested at their limits. On the built server,
  test/largest.stet revokes a grant that's at its quota, and test/largest_permit.stet a permit.
  test/largest_amendment.stet changes the `max_length` of a grant whose quota is all loans.
- Sign-in, the handlers, and reading a prefix or the export's filter from its text are only tested.
  The tests compare the whole server with an independent model.
- A list's pages are in order, and together have each of its rows once. An operator's unfiltered
  lists are complete.
- No reply tells a lender that its borrower made a request, or that one was approved, rejected or
  withdrawn, **as long as neither their grant nor the server is full** (see below).
- A revocation or a new `max_length` is all or nothing, and acknowledged changes last, through
  races, crashes, power failures and disk faults.
- A server whose memory is full can still export, withdraw announcements and revoke everything
  (test/full.stet, and the scripts in slow/). The room that it keeps comes from measurements, as
  does the advice on disk space.
- Slow callers and crowds of connections don't stop a revocation, even on a full server, and
  ordinary callers are still served (test/any_crowd.stet, slow_senders.stet, slow_readers.stet and
  ordinary_callers.stet).
- A revocation doesn't make the server full (test/ordinary_callers.stet and slow/revoke_all.stet).
- The log has each saved `max_length`, and no refused one.
- An export never shows part of a revocation. Neither unread exports nor a burst of changes to
  `max_length` stop a revocation.
- Data from before `lent_onward`, origins or `amended` opens, and reads as it did
  (src/upgrade.tests).

## What isn't hidden

- A grant's quota counts the requests of everyone under it. So a customer who's refused by it, or
  who fills the grant to find out, can learn how many rows the others have open there, and when that
  changes. It isn't told their prefixes, but a lender can work one out if its loan allows no other,
  as a /24 with a `max_length` of 24 does. That's the price of revoking a grant in one step.
- A server that's nearly full likewise shows any customer, roughly, when others add or end
  something.
- A lender who sees its `longest_allowed` fall knows that nobody beneath it had a longer prefix open
  then. Only the operator is told of a refusal.
- Nothing hides how long a reply takes. An id also shows how many others were made before it in the
  same millisecond, or since the clock was set back, though not what they were for.

## Running it in production

Start `tmp/main` as in the example, but with a `DATA` folder that lasts. It takes its settings from
the environment.

| Setting | Default | Meaning |
|-|-|-|
| `OPERATOR_TOKENS` | required | `name:token` pairs, separated by commas |
| `HOST`, `PORT` | `127.0.0.1`, `8080` | Where it listens. It speaks plain HTTP, so put TLS in front |
| `HOSTS` | | The domain names that it answers to |
| `DATA` | `data` | The folder for its data |
| `STET_MEMORY` | all that there is | Its memory limit, such as `2G` |

### Memory

Every delegation, permit and request stays in memory, even once it has ended, and the server keeps
enough free to revoke them all. `512M` holds about 65,000 announcements, which is enough for one
grant or permit at its quota, and `1G` about 300,000. When it's full, operators can still export,
revoke, reject and replace tokens, and announcements can still be withdrawn, but other writes get
507 `server_full`. Restart it with a higher limit.

Other writes may wait for a revocation, but it doesn't make the server full. The memory that
revocations don't give back is left out of the count, up to 325 bytes for each stored delegation and
request, and 600 for each permit. Any more counts until a restart, so that revoking still fits.

**On a full server, replace tokens with no `Idempotency-Key` header.** It accepts a key there, since
a leaked token must always be replaceable, but each takes about 270 bytes of the memory that's kept
for revocations. After 200,000 of them on a full `64M` server, a revocation got 503, even after a
restart. The cure is to restart with a higher limit: at `512M`, that revocation got 200.

### Limits on callers

These keep callers from taking the memory that a revocation needs, however many connections they
hold and however slow they are. They were tested from `64M` up.

| Limit | At `512M` | At other sizes | Past it |
|-|-|-|-|
| A request's first line and headers | 12,288 bytes, and 100 headers | The same | 431 |
| Its body | 4,096 bytes | The same | 413 |
| Time to send the headers | 60 s | The same | It's cut off |
| Silence in a body, or in reading a reply | 60 s | The same | It's cut off |
| Silence between requests | 300 s | The same | The connection is closed |
| Connections | 512 | One for each MiB and at least 256, as `ulimit -Hn` allows | An idle or slow one is closed to let a new one in |
| Requests at once | 77, and 192 lists, exports and changes to `max_length` | They follow from the connections | It waits, and gets 503 after 30 s, or at once if many are waiting |
| Lists being sent to one customer, or to the operators | 4 | One for each 128 MiB, and at least 2 | It waits, and gets 503 `busy` after 30 s |
| Lists being sent to all customers | 16 | Four times that | The same |
| Time for a page of a list, with that wait | 60 s | The same | It's cut off |

**These are still left to a proxy:**
- **Limiting each address's connections and requests.** During a flood of connections, a new one may
  be closed if it's silent for even 10 ms. An operator who sends its request as soon as it connects
  gets through, but a slow link may need another try. Nothing here stops a flood that uses up the
  network or the processors.
- **Buffering requests and replies.** Four customers who read slowly can keep other customers from
  getting lists, though not operators. The system's memory for sockets isn't in `STET_MEMORY`.
- **TLS.** Have the proxy open fewer connections to the server than its limit.

### Disk space

**Keep three times the size of the `DATA` folder free, and never less than 100 MB,** and set an
alert on that. The server keeps memory for revocations, but only about 1 MB of disk. Revoking a
grant at its quota writes about 20 MB at once, revoking everything can double the folder, and the
journal needs room for a second copy whenever it's rewritten. A disk of twice the memory limit is a
good start. Changing the `max_length` of a grant with 50,000 loans writes about 12 MB each time, so
allow more for a run of those: 40 in a row took a folder from 15 MB to 422 MB.

A revocation that doesn't fit gets 507 `full`, and **everything under it stays live.** Free some
space, and send it again.

### Backups

The server makes none by itself. Take one each day, before an upgrade, and after a revocation that
matters. Stop the server first, since a copy of a journal that's being written may be incomplete.

    kill $SERVER && wait $SERVER    # SERVER is its process id
    (umask 077 && tar -czf backup-$(date +%F-%H%M).tgz data)

Then start it again, and move the file to another machine. Keep it private, since it has every
customer's requests. Keep the server's log (its standard error) somewhere else too. To restore, stop
the server, move `data` aside, unpack the backup in its place and start the server.

**A restore undoes every later change, and so can a damaged journal.** Revoked delegations and
permits and withdrawn announcements are then live again, and replaced tokens work. The server
refuses to start on most damage. But after a crash it takes a journal that was cut short for an
unfinished write, and starts without the rest, logging only that some bytes "weren't complete
lines". After that message or a restore, keep customers out until you've repeated the revocations,
withdrawals, token replacements and changes to `max_length` that were lost, and publish no export
until the lost announcements are back too. These find them in the log:

    grep 'max_length saved:' server.log
    grep -oE '(attempt|not done) [0-9][^;]*' server.log

The first lists the changes to `max_length` that were saved, oldest first, as in `max_length saved:
21 on ID by olga`. Set each delegation to its last number. A refusal has no such line, nor has
setting the number that it already had. A crash can lose the line of a change that got no reply.

The second lists an `attempt` for each write, with its number, route, caller and id, and a
`not done` with the same number if it was refused. An attempt alone doesn't show that it was saved.
A busy server puts several of these on one line, with `;` between, so don't search for
`audit: attempt`.

### Upgrading

Take a backup first. Each heading names a feature that the older program lacked.

#### From before `amended`

Older data opens as it is, with `amended` null. A reply that was kept for an idempotency key is
repeated without it. Once a `max_length` has been changed, going back takes a backup.

#### From before origins

Older data opens as it is. Its requests have an `origin` of null, and need no permit. New ones need
both, so give customers their permits as you upgrade. To give an old announcement an origin, have
its prefix asked for again with one, approve that, and withdraw the old one. Once there's a permit,
going back takes a backup.

An announcement takes about a tenth more memory than it did. A cursor of `GET /announcements` from
before the upgrade starts again at the first page, and a reply that was kept for an idempotency key
is repeated as it was, without the new fields.

#### From before `lent_onward`

Older data opens as it is. It may have requests inside their customer's own loans, and so one prefix
live for two customers, until those are withdrawn or rejected. Once an announcement has been
withdrawn by itself, the older program refuses the data, so going back takes a backup.
