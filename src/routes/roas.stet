// The route that exports ROAs.
import error
import system
import url
import server/http { Response, Staff }
import server/slots
import server/verbs { Verbs }
import ../state { RoaFilter, database }

pub fn add_routes(edit router: http.Router<Text>) {
  // It isn't paged, so it has to finish however much the server holds.
  options = http.Options { time_limit: 10m, memory: system.no_limit }
  router.with(options, group => group.read("GET /roas", export))
}

fn export(operator: Staff<Text>, request: http.Request, filter: RoaFilter) -> Response {
  // The library ignores unknown parameters, so a misspelled one would widen the filter.
  (_, query) = request.target().cut('?')
  if url.parse_query(query else "").any(param => param.name is not "customer" | "origin") {
    fail error.bad_request("The only parameters are customer and origin.")
  }

  // Exports are made one at a time, or they could take the memory that a revocation needs.
  slots.run_when_free("export", () => 1, 5m, () => {
    database.read(request, state => http.json_of(200, state.export(operator, filter)))
  }) else fail error.new(503, code: "busy")
}
