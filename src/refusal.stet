// Why a change is refused, and what the caller is told.
import error { Sentence }

pub table Refusal      | status: u16 | message: Sentence {
  not_held             | 404         | "You hold no delegation with that id."
  revoked              | 409         | "The delegation has been revoked."
  permit_revoked       | 409         | "The permit has been revoked."
  outside_delegation   | 422         | "The prefix isn't wholly inside the delegation."
  too_long             | 422         | "The prefix is longer than the delegation, or one above it, allows."
  origin_not_permitted | 422         | "The customer has no live permit for that origin."
  not_smaller          | 422         | "A loan has to be smaller than the delegation that it comes from."
  unknown_customer     | 422         | "No customer has that id."
  bad_max_length       | 422         | "max_length must be from the prefix's length to 32 (IPv6: 128)."
  already_lent         | 409         | "Some of those addresses are already lent."
  in_use               | 409         | "You have some of those addresses pending or announced."
  longer_in_use        | 409         | "A longer prefix is pending, announced or lent beneath it."
  already_requested    | 409         | "You already have that prefix pending or announced."
  lent_onward          | 409         | "The prefix is inside a loan that was made from the delegation."
  already_permitted    | 409         | "The customer already has a live permit for that origin."
  not_pending          | 409         | "The request is no longer pending."
  not_announced        | 409         | "The request isn't a live announcement."
  too_many             | 429         | "You've used a day's keys. Revoke with no Idempotency-Key header."
  server_full          | 507         | "The server has no room for more."
}

// A case's name is the error's code, except that whatever has been revoked gets `revoked`.
pub fn Refusal.error(self) -> error.Error {
  named: Refusal = if self is :permit_revoked { :revoked } else { self }
  error.new(@status, @message, code: "{named}")
}
