// Who may see what.
part of state

pub const customer_role = 0
pub const operator_role = 1

fn is_operator(role: Int) -> Bool { role >= operator_role }

// Who is asking. Only this module can make one, so a handler can't read as someone else.
pub check Viewer { pub readonly id: Text, pub readonly is_operator: Bool }

pub fn viewer_for(caller: http.SignedIn<Text>) -> Viewer {
  claim result.id == caller.id and result.is_operator == (caller.role >= operator_role)

  Viewer { id: caller.id, is_operator: is_operator(caller.role) }
}

fn viewer_of_change(tx: Tx) -> Viewer {
  Viewer { id: tx.user_id, is_operator: is_operator(tx.role) }
}

// Which page of a list is wanted. `from` is the `next` of the page before.
pub data Paging is http.Query { from: Text = "", limit: PageSize = 100 }
pub type PageSize = Int where 1 <= it <= 1000

// Returns none if the viewer is an operator.
pub fn State.own_account(self, viewer: Viewer) -> Customer? {
  if viewer.is_operator { none } else { @customers.get(viewer.id) }
}

pub fn State.list_customers(
  self,
  _operator: http.Staff<Text>,
  paging: Paging,
) -> store.Page<(Text, Customer)> {
  @customers.all().page(paging.from, paging.limit, (id, customer) => (id, customer))
}

fn Viewer.may_see_delegation(self, delegation: Delegation) -> Bool {
  @is_operator or delegation.holder == @id or delegation.lender() == @id
}

// Someone else's delegation gets 404, as if it didn't exist.
pub fn State.delegation(self, viewer: Viewer, id: Str) -> Delegation {
  claim succeeds
    == (@delegations.row(id) is some(row) and (viewer.is_operator or row.has_party(viewer.id)))
  claim if succeeds { @delegations.row(id) == result }

  if @delegations.get(id) is some(found) and viewer.may_see_delegation(found) { return found }
  fail error.not_found()
}

pub fn State.list_delegations(
  self,
  viewer: Viewer,
  paging: Paging,
) -> store.Page<(Text, Delegation)> {
  claim every (id, row) in result.items {
    @delegations.row(id) == row and (viewer.is_operator or row.has_party(viewer.id))
  }

  if viewer.is_operator {
    return @delegations.all().page(paging.from, paging.limit, (id, row) => (id, row))
  }

  @delegations_of(viewer.id).page(paging.from, paging.limit, (id, row) => (id, row))
}

// Not even a lender sees the requests that are made under its loan.
fn Viewer.may_see_request(self, request: RouteRequest) -> Bool {
  @is_operator or request.customer == @id
}

// Someone else's request gets 404, as if it didn't exist.
pub fn State.request(self, viewer: Viewer, id: Str) -> RouteRequest {
  claim succeeds
    == (@requests.row(id) is some(row) and (viewer.is_operator or row.customer == viewer.id))
  claim if succeeds { @requests.row(id) == result }

  if @requests.get(id) is some(found) and viewer.may_see_request(found) { return found }
  fail error.not_found()
}

// Oldest first. With a status, it lists only the requests that have it.
pub fn State.list_requests(
  self,
  viewer: Viewer,
  status: Status?,
  paging: Paging,
) -> store.Page<(Text, RouteRequest)> {
  claim every item in result.items { viewer.is_operator or item.1.customer == viewer.id }
  claim every (id, row) in result.items { @requests.row(id) == row and row.has_status(status) }

  if viewer.is_operator and status is none {
    return @requests.all().page(paging.from, paging.limit, (id, row) => (id, row))
  }

  @chosen_requests(viewer, status).page(paging.from, paging.limit, (id, row) => (id, row))
}

// Every customer's live announcements, in the order of their addresses.
pub fn State.list_announcements(
  self,
  _operator: http.Staff<Text>,
  paging: Paging,
) -> store.Page<(Text, RouteRequest)> {
  @announcements().page(paging.from, paging.limit, (id, row) => (id, row))
}

// Someone else's permit gets 404, as if it didn't exist.
pub fn State.permit(self, viewer: Viewer, id: Str) -> Permit {
  claim succeeds
    == (@permits.row(id) is some(row) and (viewer.is_operator or row.customer == viewer.id))
  claim if succeeds { @permits.row(id) == result }

  if @permits.get(id) is some(found) and (viewer.is_operator or found.customer == viewer.id) {
    return found
  }

  fail error.not_found()
}

// Oldest first.
pub fn State.list_permits(self, viewer: Viewer, paging: Paging) -> store.Page<(Text, Permit)> {
  claim every (id, row) in result.items {
    @permits.row(id) == row and (viewer.is_operator or row.customer == viewer.id)
  }

  if viewer.is_operator {
    return @permits.all().page(paging.from, paging.limit, (id, row) => (id, row))
  }

  @permits_of(viewer.id).page(paging.from, paging.limit, (id, row) => (id, row))
}

// ## What each list goes through
// A proof doesn't know which rows are on which page, so these claims are about the whole walk that
// the pages are cut from.

fn State.delegations_of(self, customer: Str) -> Walk<Delegation, Text> {
  @delegations.all_with_key(it => it.party, customer)
}

pub proof fn a_customer_lists_what_it_holds_or_lent(state: State, customer: Text, id: Text) {
  claim state.delegations_of(customer).keys().has(id)
    == (state.delegations.row(id) is some(row) and row.has_party(customer))
}

// This is for every list of requests but an operator's unfiltered one, which is the whole table.
fn State.chosen_requests(self, viewer: Viewer, status: Status?) -> Walk<RouteRequest, Text> {
  match status {
    none => @requests.all_with_key(it => it.customer, viewer.id)
    some(wanted) if viewer.is_operator => @requests.all_with_key(it => it.status, wanted.name)
    some(wanted) => @requests.all_with_key(it => it.customer_status, (viewer.id, wanted.name))
  }
}

pub proof fn a_viewer_lists_all_that_it_may_see(
  state: State,
  viewer: Viewer,
  status: Status?,
  id: Text,
) {
  require not viewer.is_operator or status is not none
  claim state.chosen_requests(viewer, status).keys().has(id)
    == (state.requests.row(id) is some(row)
      and (viewer.is_operator or row.customer == viewer.id)
      and row.has_status(status))
}

fn State.announcements(self) -> Walk<RouteRequest, RouteKey> {
  @requests.all_by(it => it.announced)
}

pub proof fn announcements_are_the_approved_requests(state: State, id: Text) {
  claim state.announcements().keys().has(id)
    == (state.requests.row(id) is some(row) and row.has_status(:approved))
}

fn State.permits_of(self, customer: Str) -> Walk<Permit, Text> {
  @permits.all_with_key(it => it.customer, customer)
}

pub proof fn a_customer_lists_its_own_permits(state: State, customer: Text, id: Text) {
  claim state.permits_of(customer).keys().has(id) == (state.permits.row(id)?.customer == customer)
}

// Whether the customer holds it, or lent it onward.
spec fn Delegation.has_party(self, customer: Str) -> Bool {
  @holder == customer or (@parent is not none and @granted.by == customer)
}

// What each status means. With none, any will do.
spec fn RouteRequest.has_status(self, status: Status?) -> Bool {
  match status {
    none => true
    some(:pending) => @withdrawal is none and @decision is none
    some(:approved) => @withdrawal is none and @decision?.verdict == :approved
    some(:rejected) => @withdrawal is none and @decision?.verdict == :rejected
    some(:withdrawn) => @withdrawal is not none
  }
}
