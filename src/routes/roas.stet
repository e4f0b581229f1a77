// The route that exports ROAs.
import error
import json
import system
import url
import server/http { Staff }
import server/slots
import server/verbs { Verbs }
import ../state { RoaFilter, database }

pub fn add_routes(edit router: http.Router<Text>) {
  // It isn't paged, so it has to finish however much the server holds.
  options = http.Options { time_limit: 10m, cpu: 60s, memory: system.no_limit }
  router.with(options, group => group.stream("GET /roas", export))
}

fn export(operator: Staff<Text>, edit out: http.Stream, request: http.Request, filter: RoaFilter) {
  // The library ignores unknown parameters, so a misspelled one would widen the filter.
  (_, query) = request.target().cut('?')
  if url.parse_query(query else "").any(param => param.name is not "customer" | "origin") {
    fail error.bad_request("The only parameters are customer and origin.")
  }

  // Only one export is in memory at a time, or slow readers could take what a revocation needs.
  sent = slots.run_when_free("export", () => 1, 5m, () => {
    body = database.read(request, state => json.encode(state.export(operator, filter)))
    out.send_with(http.json(200, ""), to => {
      to.set_length(body.size)
      for chunk in body.bytes.chunks(65_536) { to.add(chunk) }
    })
  })

  if sent is none { fail error.new(503, code: "busy") }
}
