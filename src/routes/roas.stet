// The route that exports ROAs.
import error
import json
import system
import url
import server/http { Staff }
import server/verbs { Verbs }
import ../state { RoaFilter }
import ./sending { send_in_turn }

pub fn add_routes(edit router: http.Router<Text>) {
  // It isn't paged, so it has to finish however much the server holds.
  options = http.Options { time_limit: 10m, cpu: 60s, memory: system.no_limit }
  router.with(options, group => group.stream("GET /roas", export))
}

fn export(operator: Staff<Text>, edit out: http.Stream, request: http.Request, filter: RoaFilter) {
  // The library ignores unknown parameters, so a misspelled one would widen the filter.
  (_, query) = request.target().cut('?')
  if url.parse_query(query else "").any(param => param.name is not "customer" | "origin") {
    fail error.bad_request("The only parameters are customer and origin.")
  }

  // Unlike a page, this is buffered. It may be tens of megabytes, and only an operator could leave
  // the end of one unread.
  send_in_turn(
    edit out,
    request,
    :exports,
    :buffered,
    state => json.encode(state.export(operator, filter)),
  )
}
