# Route Announcement Approver

An HTTP service for a network provider. Operators lend address blocks to customers, who may lend
smaller pieces onward and ask to announce prefixes inside what they hold. Operators approve or
reject those requests, and revoking a delegation withdraws everything beneath it. It handles IPv4
and IPv6, stores its data in a folder, and contacts no routers.

## Running it

    stet build
    export OPERATOR=$(od -An -N24 -tx1 /dev/urandom | tr -d ' \n')
    OPERATOR_TOKENS="olga:$OPERATOR" tmp/main &

| Setting | Default | Meaning |
|-|-|-|
| `OPERATOR_TOKENS` | required | `name:token` pairs, separated by commas |
| `HOST`, `PORT` | `127.0.0.1`, `8080` | Where it listens. It speaks plain HTTP, so put TLS in front |
| `HOSTS` | | The domain names that it answers to |
| `DATA` | `data` | The folder for its data |

Once it's listening, this takes one announcement from start to end:

    api() { curl -s -H "Authorization: Bearer $1" "127.0.0.1:8080$2" "${@:3}"; echo; }
    field() { grep -o "\"$1\":\"[^\"]*" | cut -d'"' -f4; }

    acme=$(api $OPERATOR /customers --json '{"name": "Acme"}')
    ACME=$(field token <<< "$acme")
    terms='{"holder": "'$(field id <<< "$acme")'", "prefix": "198.18.0.0/16", "max_length": 24}'
    block=$(api $OPERATOR /delegations --json "$terms" | field id)
    request=$(api $ACME /delegations/$block/requests --json '{"prefix": "198.18.7.0/24"}' | field id)
    api $OPERATOR /requests/$request/approve -X POST
    api $OPERATOR /announcements
    api $OPERATOR /delegations/$block/revoke -X POST
    api $ACME /requests/$request

## The API

Send `Authorization: Bearer TOKEN`. Bodies and replies are JSON.

| Route | Who | What it does |
|-|-|-|
| `POST /customers` `{name}` | operator | Adds a customer. The reply has its `id`, and its `token`, which is shown only once |
| `POST /customers/:id/token` | operator | Replaces a customer's token |
| `GET /customers` | operator | Lists the customers |
| `GET /me` | either | The caller's `id`, `name` and `role`. A borrower gives this id to its lender |
| `POST /delegations` `{holder, prefix, max_length}` | operator | Lends a block of the provider's |
| `POST /delegations/:id/loans` `{holder, prefix, max_length}` | its holder | Lends a smaller piece onward |
| `POST /delegations/:id/revoke` | operator | Revokes it, with the loans, announcements and pending requests beneath it |
| `GET /delegations`, `GET /delegations/:id` | either | A customer sees those that it holds or has lent |
| `POST /delegations/:id/requests` `{prefix}` | its holder | Asks to announce a prefix |
| `POST /requests/:id/approve`, `POST /requests/:id/reject` | operator | Decides a pending request |
| `GET /requests?status=`, `GET /requests/:id` | either | A customer sees only its own |
| `GET /announcements` | operator | The live announcements, in the order of their addresses |
| `GET /healthz` | anyone | Whether the server is ready |

- A delegation is `live` or `revoked`. Its `longest_allowed` is the least `max_length` of it and all
  those above it.
- A request is `pending`, `approved` (a live announcement), `rejected` or `withdrawn`. Nothing is
  deleted: its `decision` says who approved or rejected it and when, and its `withdrawal` says who
  revoked which delegation and when. A delegation has `granted` and `revocation` in the same way.
- A list is `{items, next}`. Pass `next` as `?from=` for the following page, and `?limit=` for up to
  1,000 items in place of 100.
- A write that's repeated with the same `Idempotency-Key` header is done only once.
- An error is `{error, message}`. Malformed input gets 400, and src/refusal.stet lists the refusals,
  such as 422 `outside_delegation`, 422 `too_long` and 409 `already_lent`.

## What's proved

These hold for every route, taking the store's and the address library's word for what they do.

- A pending or announced prefix is under a delegation that its customer holds. It lies inside that
  delegation and every one above it, and each of those is live and allows its length.
- Revoking a delegation leaves no live loan, announcement or pending request beneath it, and changes
  no other delegation or request.
- A customer lends only a smaller piece of a live delegation that it holds, and asks only in its own
  name.
- Only an operator grants, approves, rejects or revokes. A decision or a revocation is never
  rewritten, and no delegation or request is deleted.
- The functions that fetch a request or list requests give a customer only its own. That the routes
  show nothing else is only tested.

The server also checks the first four on the rows of each change, before it saves them.

## What's only tested

- That the same addresses aren't lent twice, that a fair call is accepted, and that lists are
  complete. The tests compare the server with an independent model.
- Sign-in, who sees which delegations, and that a lender can't tell that its borrower made a request.
- That a revocation is all or nothing, and that acknowledged changes last, through races, crashes,
  power failures and disk faults.
- The quotas in NOTES.md, which are checked on each change. test/largest.stet revokes a grant that's
  at its quota on the built server.
