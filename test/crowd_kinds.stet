// Every way that we know for callers to hold the server's memory. Each is tried on a server that
// has accepted all that it will, with the largest requests that it takes.
import system
import tasks
import ./built { client, operator_token, route, try_announce }
import ./crowds { Crowd, Habit }
import ./network { Network, set_up_network }
import ./raw_http { connect, exchange, head }

// The largest size that the server doesn't refuse, so that no limit has to be repeated here.
fn largest(request_of: fn(Size) -> Text) -> Size {
  var size: Size = 0
  for bit in reverse 0..17 {
    tried = size + (1 << bit)
    status = exchange(connect(), request_of(tried)).status catch _ { 413 }  // It was cut off.
    if status is not 413 | 431 { size = tried }
  }

  size
}

fn crowds_of(size: Size, network: Network) -> List<(Text, Crowd)> {
  body_size = largest(n => head("POST /customers", operator_token, n) + " ".repeat(n))
  padding = largest(n => head("GET /me", operator_token, padding: n)) - 200
  (part_of_body, refused) = (" ".repeat(body_size - 400), route("10.0.0.0/8"))
  trickles: Habit = :sends_a_space_every(100ms)

  var kinds: List<(Text, List<Text>, Habit)> = [
    ("silence", [""], :reads_nothing),
    ("unfinished headers", [head("GET /me", none, padding: padding - 400).trim_end()], trickles),
    ("unread refusals", [head("GET /me", none, padding: padding).repeat(20)], :reads_nothing),
  ]

  strangers = ["GET /healthz", "POST /customers"].map(line => head(line, none, body_size, padding))
  kinds.push(("strangers' unfinished bodies", strangers.map(it => it + part_of_body), trickles))

  var unfinished = List<Text>(), writes = List<Text>()
  for borrower in network.borrowers {
    (line, token) = ("POST /delegations/{borrower.delegation}/requests", borrower.account.token)
    unfinished.push(head(line, token, body_size, padding) + part_of_body)
    writes.push((head(line, token, body_size, padding) + refused.pad_end(body_size)).repeat(20))
  }

  kinds.push(("borrowers' unfinished bodies", unfinished, trickles))
  kinds.push(("a flood of writes", writes, :reads_slowly))

  // The server library treats replies of up to 64 KB differently, and 170 items are just inside
  // that.
  for limit in [170, 1000] {
    lists = network.borrowers.map(borrower => {
      head("GET /requests?limit={limit}", borrower.account.token, padding: padding).repeat(20)
    })

    kinds.push(("unread lists of {limit}", lists, :reads_nothing))
    kinds.push(("slowly read lists of {limit}", lists, :reads_slowly))
  }

  kinds.map(((name, requests, habit)) => (name, Crowd { size, requests, habit, reconnects: true }))
}

// Cedar announces until the server is full.
fn fill(network: Network) {
  (cedar, operator) = (network.cedar.client(), client(operator_token))
  for second in 0..256 {
    saved = tasks.map_index(256, max_tasks: 16, third => {
      try_announce(cedar, operator, network.cedar.delegation, "10.{second}.{third}.0/24")
    })

    if saved.any(id => id is none) { return }
  }

  panic("it never filled")
}

pub fn revoke_amid_every_crowd(memory: system.Setting, crowd_size: Size, head_start: Duration) {
  network = set_up_network(memory)
  for (name, crowd) in network.with_server(() => crowds_of(crowd_size, network)) {
    Console.print("{memory} amid {name}")
    network.with_server(() => {
      fill(network)
      crowd.during(head_start, () => network.expect_revocation())
    })
  }
}
