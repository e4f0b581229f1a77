// The export of route origin authorizations (ROAs).
part of state

pub data Roa { asn: Origin, prefix: Prefix, max_length: Length }
pub Roa is Json { max_length as "maxLength" }

// A live announcement that was stored before there were origins.
pub data WithoutOrigin is Json { id: Text, prefix: Prefix }

pub data Export is Json { roas: List<Roa>, without_origin: List<WithoutOrigin> }

// An empty value is refused, since it would otherwise filter nothing.
pub data RoaFilter { customer: CustomerId?, origin: Origin? }
pub RoaFilter is http.Query { null_is_none = false }
pub type CustomerId = Text where not it.is_empty(), "can't be empty"

// All the live announcements that match, in the order of `list_announcements`.
pub fn State.export(self, _operator: http.Staff<Text>, filter: RoaFilter) -> Export {
  claim fails == (filter.customer is some(id) and @customers.row(id) is none)
  claim if succeeds {
    every id: Text {
      if @exported(id, filter) is some(request) {
        is_listed(id, request, result.roas, result.without_origin)
      }
    }
  }

  claim if succeeds {
    every roa in result.roas { @calls_for(roa, filter) }
  }

  claim if succeeds {
    every entry in result.without_origin { @has_no_origin(entry, filter) }
  }

  if filter.customer is some(id) and not @customers.has(id) {
    fail Refusal.unknown_customer.error()
  }

  var roas = List<Roa>(), without_origin = List<WithoutOrigin>()
  for row in @announcements() {
    invariant every id: Text {
      if @exported(id, filter) is some(request) and not _rest.rows_left().has(id) {
        is_listed(id, request, roas, without_origin)
      }
    }

    // Nothing is authorized that isn't announced.
    invariant every roa in roas { @calls_for(roa, filter) }

    RouteRequest { customer, prefix, origin, .. } = row.value()
    if filter.customer is not none and filter.customer != customer { continue }
    if filter.origin is not none and filter.origin != origin { continue }
    match origin {
      // A longer max_length would authorize routes that nobody approved.
      some(asn) => roas.push(Roa { asn, prefix, max_length: prefix.length() })
      none => without_origin.push(WithoutOrigin { id: row.key(), prefix })
    }
  }

  Export { roas, without_origin }
}

// ## What the export has

// The request, if it's a live announcement that the filter asks for.
spec fn State.exported(self, id: Str, filter: RoaFilter) -> RouteRequest? {
  request = try @requests.row(id)
  is_wanted = (filter.customer is none or filter.customer == request.customer)
    and (filter.origin is none or filter.origin == request.origin)
  if is_wanted and request.has_status(:approved) { request } else { none }
}

// Whether it authorizes this route, and no other.
spec fn Roa.is_just_for(self, request: RouteRequest) -> Bool {
  request.origin == @asn and request.prefix == @prefix and @max_length == @prefix.net.prefix_length
}

spec fn is_listed(id: Str, request: RouteRequest, roas: [Roa], others: [WithoutOrigin]) -> Bool {
  if request.origin is none {
    any entry in others { entry.id == id and entry.prefix == request.prefix }
  } else {
    any roa in roas { roa.is_just_for(request) }
  }
}

spec fn State.calls_for(self, roa: Roa, filter: RoaFilter) -> Bool {
  any id: Text {
    @exported(id, filter) is some(request) and roa.is_just_for(request)
  }
}

spec fn State.has_no_origin(self, entry: WithoutOrigin, filter: RoaFilter) -> Bool {
  @exported(entry.id, filter) is some(request)
    and request.origin is none
    and request.prefix == entry.prefix
}

// The harm that mustn't happen is a ROA for a hijack. Each one is for addresses that some customer
// holds today, and for an origin that the same customer may use today.
pub proof fn no_roa_authorizes_a_stranger(state: State, roa: Roa, filter: RoaFilter) {
  require state.is_valid(), state.calls_for(roa, filter)
  claim any id: Text {
    state.live_delegation(id) is some(held)
      and held.prefix.contains(roa.prefix)
      and roa.max_length <= held.longest_allowed
      and state.is_permitted(held.holder, roa.asn)
  }
}
