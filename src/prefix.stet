// CIDR prefixes, in IPv4 and IPv6. The two families share no address.
import addr { Addr }

pub type Length = Int where 0 <= it <= 128, "must be 0 to 128"

// It's read by its value and not its spelling, so 2001:DB8:0::/32 is 2001:db8::/32.
pub data Prefix { net: addr.Net }

pub Prefix is Shown {
  fn text(self) -> Text { "{@net}" }
}

pub Prefix is FromText {
  misfit = "must be a CIDR prefix such as 192.0.2.0/24, with no bits set past its length"

  fn read(text: Str) -> Prefix? {
    if not text.has('/') { return none }  // parse_net would take a bare address too.
    Prefix { net: try addr.parse_net(text) }
  }
}

pub fn Prefix.length(self) -> Length { @net.prefix_length }

// The length of a prefix of this family that has a single address.
pub fn Prefix.address_length(self) -> Length {
  match @net.first {
    :v4(_) => 32
    :v6(_, _) => 128
  }
}

// What a prefix means: the addresses that begin with its bits.
pub spec fn Prefix.has(self, address: Addr) -> Bool {
  addr.shares_prefix(@net.first, @net.prefix_length, address)
}

pub fn Prefix.contains(self, inner: Prefix) -> Bool {
  claim if result {
    every address: Addr {
      if inner.has(address) { @has(address) }
    }
  }

  @net.contains_net(inner.net)
}

pub fn Prefix.overlaps(self, other: Prefix) -> Bool {
  claim if not result {
    every address: Addr { not (@has(address) and other.has(address)) }
  }

  @net.overlaps(other.net)
}

// An address as a key, which sorts in numeric order, with IPv4 before IPv6.
pub data Position { version: Int, high: u64, low: u64 }
pub Position is Ordered

pub fn Prefix.start(self) -> Position { position_of(@net.first) }
pub fn Prefix.end(self) -> Position { position_of(@net.last()) }

fn position_of(address: Addr) -> Position {
  match address {
    :v4(low) => Position { version: 4, high: 0, low }
    :v6(high, low) => Position { version: 6, high, low }
  }
}
