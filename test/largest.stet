// Runs the built server at its largest: a grant with the deepest chain of loans and as many
// announcements as its quota allows. Revoking it has to work in one call, and outlast a kill.
import json
import tasks
import web
import ./built {
  Page, add_customer, add_grant, add_loan, announce, client, count_announcements, kill,
  operator_token, post, route, start, stop, terms,
}

const chain_size = 129  // ::/0, ::/1 and so on to ::/128
const announcement_count = 50_000 - chain_size

// Asks for the export, and doesn't read it. That mustn't take the memory for a revocation.
fn stall_export(operator: web.Client) {
  _download = operator.open("/roas", web.Request { timeout: 60s }) catch _ { return }
  _ = tasks.sleep(60s)
}

fn main() {
  var server = start("512M")
  operator = client(operator_token)
  account = add_customer(operator)
  ann = client(account.token)

  unrelated = add_grant(operator, account, "10.0.0.0/8", 24)
  announce(ann, operator, unrelated, "10.0.0.0/8")

  var chain: List<Text> = [add_grant(operator, account, "::/0", 128)]
  for length in 1..chain_size {
    chain.push(add_loan(ann, chain[length - 1], account, "::/{length}", 128))
  }

  _ = tasks.map_index(announcement_count, max_tasks: 64, n => {
    // Each is in the half of its delegation that isn't lent onward.
    net = ["8001", "4001", "2001"][n % 3]
    announce(ann, operator, chain[n % 3], "{net}:db8:ffff:ffff:ffff:ffff:ffff:{n.hex(4)}/128")
  })

  if count_announcements(operator) != announcement_count + 1 { panic("an announcement is missing") }
  one_more = web.Request { method: "POST", body: :json(route("::/0")) }
  if ann.send("/delegations/{chain[0]}/requests", one_more).status() != 409 {
    panic("the grant went over its quota")
  }

  // A loan is refused for the announcements inside it, and a withdrawal makes room for one more.
  in_use = web.Request { method: "POST", body: :json(terms(account, "8000::/1", 128)) }
  :response(refused) =
    ann.send("/delegations/{chain[0]}/loans", in_use) else panic("it has no reply")
  if not refused.body.contains("in_use") { panic("announced addresses were lent") }
  last = ann.get_json<Page>("/requests?status=approved&limit=2").items[1]
  _ = post(ann, "/requests/{last.id}/withdraw")
  announce(ann, operator, chain[0], "::/0")

  _ = tasks.race(
    () => {
      _ = tasks.map_index(48, max_tasks: 48, _ => stall_export(operator))
    },
    () => {
      _ = tasks.sleep(4s)
      began = Clock.monotonic()
      _ = post(operator, "/delegations/{chain[0]}/revoke") catch e { panic("revoking got {e}") }
      Console.print("revoked in {Clock.monotonic() - began}")
    },
  )

  kill(server)
  server = start("512M")
  if count_announcements(operator) != 1 { panic("the revocation is lost") }
  deepest = operator.get_json<json.Tree>("/delegations/{chain[chain_size - 1]}")
  if deepest.at("status").text() != "revoked" { panic("the deepest loan is still live") }
  stop(server)
}
