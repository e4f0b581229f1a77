// Finding whether addresses are already lent or in use, without visiting every row.
part of state

// Whether some of the prefix is in a live delegation from this source.
spec fn State.is_lent(self, source: Str, prefix: Prefix) -> Bool {
  any id: Text {
    @delegation_from(source, id) is some(delegation) and delegation.prefix.overlaps(prefix)
  }
}

// No two live delegations from one source share an address.
spec fn State.lends_once(self) -> Bool {
  every id: Text {
    every other: Text {
      if id != other
          and @live_delegation(id) is some(a)
          and @delegation_from(a.source(), other) is some(b) {
        not a.prefix.overlaps(b.prefix)
      }
    }
  }
}

spec fn State.delegation_from(self, source: Str, id: Str) -> Delegation? {
  delegation = try @live_delegation(id)
  if delegation.source() == source { delegation } else { none }
}

// In the order of places, a piece of the prefix would come directly after it. A block that contains
// it would come directly before it, since nothing else inside that block is lent.
fn State.has_lent_any_of(self, source: Str, prefix: Prefix) -> Bool {
  claim if result { @is_lent(source, prefix) }
  claim if @lends_once() and not result { not @is_lent(source, prefix) }

  place: Place = (source, prefix.path())
  earlier = @neighbor(@last_delegation_through(place), source)
  later = @neighbor(@first_delegation_from(place), source)

  prove every id: Text {
    if @lends_once()
        and @delegation_from(source, id) is some(block)
        and block.prefix.contains(prefix) {
      earlier == block.prefix
    }
  } by {
    if @delegation_from(source, id) is some(block) {
      pieces_follow_their_block(block.prefix, earlier else prefix, prefix)
    }
  }

  prove every id: Text {
    if @delegation_from(source, id) is some(piece) and prefix.contains(piece.prefix) {
      later is some(next) and prefix.contains(next)
    }
  } by {
    if @delegation_from(source, id) is some(piece) {
      pieces_follow_their_block(prefix, later else prefix, piece.prefix)
    }
  }

  (earlier is some(block) and block.overlaps(prefix))
    or (later is some(piece) and piece.overlaps(prefix))
}

// Whether the prefix equals, or lies inside, a live loan that was made from this delegation.
spec fn State.is_lent_onward(self, delegation: Str, prefix: Prefix) -> Bool {
  any id: Text {
    @live_delegation(id) is some(loan)
      and loan.parent == delegation
      and loan.prefix.contains(prefix)
  }
}

// As above, such a loan would come directly before the prefix.
fn State.has_lent_all_of(self, delegation: Str, prefix: Prefix) -> Bool {
  claim if result { @is_lent_onward(delegation, prefix) }
  claim if @lends_once() and not result { not @is_lent_onward(delegation, prefix) }

  earlier = @last_delegation_through((delegation, prefix.path()))
  prove every id: Text {
    if @lends_once()
        and @delegation_from(delegation, id) is some(block)
        and block.prefix.contains(prefix) {
      earlier == id
    }
  } by {
    if @delegation_from(delegation, id) is some(block) {
      pieces_follow_their_block(block.prefix, @neighbor(earlier, delegation) else prefix, prefix)
    }
  }

  found = earlier else return false
  @delegations.get(found) is some(loan)
    and loan.parent == delegation
    and loan.prefix.contains(prefix)
}

// The prefix of the delegation that was found, unless it's from another source.
fn State.neighbor(self, found: Text?, source: Str) -> Prefix? {
  delegation = try @delegations.get(try found)
  if delegation.source() == source { delegation.prefix } else { none }
}

fn State.last_delegation_through(self, place: Place) -> Text? {
  claim if result is some(id) { @live_delegation(id) is some(last) and last.place() <= place }
  claim every id: Text {
    if @live_delegation(id) is some(delegation) and delegation.place() <= place {
      result is not none
    }
  }

  claim every id: Text {
    if @live_delegation(id) is some(delegation)
        and delegation.place() <= place
        and result is some(found)
        and @delegations.row(found) is some(last) {
      delegation.place() <= last.place()
    }
  }

  @delegations.all_by(it => it.place).through(place).reversed().limit(1).keys().first()
}

fn State.first_delegation_from(self, place: Place) -> Text? {
  claim if result is some(id) {
    @live_delegation(id) is some(first) and place <= first.place()
  }

  claim every id: Text {
    if @live_delegation(id) is some(delegation) and place <= delegation.place() {
      result is not none
    }
  }

  claim every id: Text {
    if @live_delegation(id) is some(delegation)
        and place <= delegation.place()
        and result is some(found)
        and @delegations.row(found) is some(first) {
      first.place() <= delegation.place()
    }
  }

  @delegations.all_by(it => it.place).from(place).limit(1).keys().first()
}

// ## Addresses in use

// Whether a pending or announced request under this delegation equals the prefix, or lies inside
// it.
spec fn State.is_in_use(self, delegation: Str, prefix: Prefix) -> Bool {
  any id: Text {
    @requests.row(id) is some(request) and request.uses_some_of(delegation, prefix)
  }
}

spec fn RouteRequest.uses_some_of(self, delegation: Str, prefix: Prefix) -> Bool {
  @is_open() and @delegation == delegation and prefix.contains(@prefix)
}

// It looks only at the holder's own requests inside the prefix. Unless some of the prefix is lent,
// the first of those settles it, apart from any that were made before lenders were kept out.
fn State.has_request_inside(self, holder: Str, delegation: Str, prefix: Prefix) -> Bool {
  claim result == any id: Text {
    @requests.row(id) is some(own)
      and own.customer == holder
      and own.uses_some_of(delegation, prefix)
  }

  least: OpenKey = (holder, prefix.least_key())
  greatest: OpenKey = (holder, prefix.greatest_key())
  prove every id: Text {
    if @requests.row(id) is some(own) and own.customer == holder and prefix.contains(own.prefix) {
      least <= own.open_key() <= greatest
    }
  } by {
    if @requests.row(id) is some(own) {
      pieces_are_between_keys(prefix, own.prefix, own.origin_key())
    }
  }

  for row in @open_between(least, greatest) {
    invariant every id: Text {
      if @requests.row(id) is some(own)
          and own.customer == holder
          and own.uses_some_of(delegation, prefix) {
        _rest.rows_left().has(id)
      }
    }

    request = row.value()
    is_own = request.customer == holder and request.delegation == delegation
    if is_own and request.is_open() and prefix.contains(request.prefix) { return true }
  }

  false
}

fn State.open_between(self, least: OpenKey, greatest: OpenKey) -> Walk<RouteRequest, OpenKey> {
  claim every id: Text {
    if @requests.row(id) is some(own) and own.is_open() and least <= own.open_key() <= greatest {
      result.rows_left().has(id)
    }
  }

  @requests.all_by(it => it.open_prefix).from(least).through(greatest)
}
