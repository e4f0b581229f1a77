// The export of route origin authorizations (ROAs).
part of state

pub data Roa { asn: Origin, prefix: Prefix, max_length: Length }
pub Roa is Json { max_length as "maxLength" }

// A live announcement that was stored before there were origins.
pub data WithoutOrigin is Json { id: Text, prefix: Prefix }

pub data Export is Json { roas: List<Roa>, without_origin: List<WithoutOrigin> }

// An empty value is refused, since it would otherwise filter nothing.
pub data RoaFilter { customer: CustomerId?, origin: Origin? }
pub RoaFilter is http.Query { null_is_none = false }
pub type CustomerId = Text where not it.is_empty(), "can't be empty"

// All the live announcements that match, in the order of `list_announcements`.
pub fn State.export(self, _operator: http.Staff<Text>, filter: RoaFilter) -> Export {
  if filter.customer is some(id) and not @customers.has(id) {
    fail Refusal.unknown_customer.error()
  }

  var roas = List<Roa>(), without_origin = List<WithoutOrigin>()
  for row in @announcements() {
    RouteRequest { customer, prefix, origin, .. } = row.value()
    if filter.customer is not none and filter.customer != customer { continue }
    if filter.origin is not none and filter.origin != origin { continue }
    match origin {
      // A longer max_length would authorize routes that nobody approved.
      some(asn) => roas.push(Roa { asn, prefix, max_length: prefix.length() })
      none => without_origin.push(WithoutOrigin { id: row.key(), prefix })
    }
  }

  Export { roas, without_origin }
}
