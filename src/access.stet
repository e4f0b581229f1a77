// Who may see what.
part of state

pub const customer_role = 0
pub const operator_role = 1

fn is_operator(role: Int) -> Bool { role >= operator_role }

// Who is asking. Only this module can make one, so a handler can't read as someone else.
pub check Viewer { pub readonly id: Text, pub readonly is_operator: Bool }

pub fn viewer_for(caller: http.SignedIn<Text>) -> Viewer {
  claim result.id == caller.id and result.is_operator == (caller.role >= operator_role)

  Viewer { id: caller.id, is_operator: is_operator(caller.role) }
}

// Which page of a list is wanted. `from` is the `next` of the page before.
pub data Paging is http.Query { from: Text = "", limit: PageSize = 100 }
pub type PageSize = Int where 1 <= it <= 1000

// Returns none if the viewer is an operator.
pub fn State.own_account(self, viewer: Viewer) -> Customer? {
  if viewer.is_operator { none } else { @customers.get(viewer.id) }
}

pub fn State.list_customers(
  self,
  _operator: http.Staff<Text>,
  paging: Paging,
) -> store.Page<(Text, Customer)> {
  @customers.all().page(paging.from, paging.limit, (id, customer) => (id, customer))
}

fn Viewer.may_see_delegation(self, delegation: Delegation) -> Bool {
  @is_operator or delegation.holder == @id or delegation.lender() == @id
}

// Someone else's delegation gets 404, as if it didn't exist.
pub fn State.delegation(self, viewer: Viewer, id: Str) -> Delegation {
  if @delegations.get(id) is some(found) and viewer.may_see_delegation(found) { return found }
  fail error.not_found()
}

pub fn State.list_delegations(
  self,
  viewer: Viewer,
  paging: Paging,
) -> store.Page<(Text, Delegation)> {
  if viewer.is_operator {
    return @delegations.all().page(paging.from, paging.limit, (id, row) => (id, row))
  }

  own = @delegations.all_with_key(it => it.party, viewer.id)
  own.page(paging.from, paging.limit, (id, row) => (id, row))
}

// Not even a lender sees the requests that are made under its loan.
fn Viewer.may_see_request(self, request: RouteRequest) -> Bool {
  @is_operator or request.customer == @id
}

// Someone else's request gets 404, as if it didn't exist.
pub fn State.request(self, viewer: Viewer, id: Str) -> RouteRequest {
  claim if succeeds { viewer.is_operator or result.customer == viewer.id }

  if @requests.get(id) is some(found) and viewer.may_see_request(found) { return found }
  fail error.not_found()
}

// Oldest first. With a status, it lists only the requests that have it.
pub fn State.list_requests(
  self,
  viewer: Viewer,
  status: Status?,
  paging: Paging,
) -> store.Page<(Text, RouteRequest)> {
  claim every item in result.items { viewer.is_operator or item.1.customer == viewer.id }

  if viewer.is_operator and status is none {
    return @requests.all().page(paging.from, paging.limit, (id, row) => (id, row))
  }

  rows = match status {
    none => @requests.all_with_key(it => it.customer, viewer.id)
    some(wanted) if viewer.is_operator => @requests.all_with_key(it => it.status, wanted.name)
    some(wanted) => @requests.all_with_key(it => it.customer_status, (viewer.id, wanted.name))
  }

  rows.page(paging.from, paging.limit, (id, row) => (id, row))
}

// Every customer's live announcements, in the order of their addresses.
pub fn State.list_announcements(
  self,
  _operator: http.Staff<Text>,
  paging: Paging,
) -> store.Page<(Text, RouteRequest)> {
  @requests.all_by(it => it.announced).page(paging.from, paging.limit, (id, row) => (id, row))
}
