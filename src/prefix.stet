// CIDR prefixes, in IPv4 and IPv6. The two families share no address.
import addr { Addr }

pub type Length = Int where 0 <= it <= 128, "must be 0 to 128"

// It's read by its value and not its spelling, so 2001:DB8:0::/32 is 2001:db8::/32.
pub data Prefix { net: addr.Net }

pub Prefix is Shown {
  fn text(self) -> Text { "{@net}" }
}

pub Prefix is FromText {
  misfit = "must be a CIDR prefix such as 192.0.2.0/24, with no bits set past its length"

  fn read(text: Str) -> Prefix? {
    if not text.has('/') { return none }  // parse_net would take a bare address too.
    Prefix { net: try addr.parse_net(text) }
  }
}

pub fn Prefix.length(self) -> Length { @net.prefix_length }

// The length of a prefix of this family that has a single address.
pub fn Prefix.address_length(self) -> Length {
  match @net.first {
    :v4(_) => 32
    :v6(_, _) => 128
  }
}

// What a prefix means: the addresses that begin with its bits.
pub spec fn Prefix.has(self, address: Addr) -> Bool {
  addr.shares_prefix(@net.first, @net.prefix_length, address)
}

pub fn Prefix.contains(self, inner: Prefix) -> Bool {
  claim result == (@length() <= inner.length() and @has(inner.net.first))
  claim if result {
    every address: Addr {
      if inner.has(address) { @has(address) }
    }
  }

  @net.contains_net(inner.net)
}

pub fn Prefix.overlaps(self, other: Prefix) -> Bool {
  claim result == (@contains(other) or other.contains(self))
  claim if not result {
    every address: Addr { not (@has(address) and other.has(address)) }
  }

  @net.overlaps(other.net)
}

// ## A prefix as a path

// Its family and then its bits, so 10.0.0.0/8 is "400001010". A prefix's path begins with the path
// of each one that contains it, and so a block sorts directly before all of its pieces.
pub fn Prefix.path(self) -> Text {
  claim is_path_of(result, self)
  claim never panics

  var path = ""
  for at in 0..@length() + 1 { path.push(digit(@net.first, at)) }

  path
}

spec fn is_path_of(path: Str, prefix: Prefix) -> Bool {
  path.size == prefix.length() + 1
    and every i in 0..path.size { path[i] == digit(prefix.net.first, i) }
}

// The family at 0, and from 1 on the address's bits, highest first.
fn digit(address: Addr, at: Length) -> u8 {
  if at == 0 {
    return if address is :v4(_) { '4' } else { '6' }
  }

  is_set = match address {
    :v4(bits) => at <= 32 and ((bits >> (32 - at)) & 1) == 1
    :v6(high, low) => ((if at <= 64 { high >> (64 - at) } else { low >> (128 - at) }) & 1) == 1
  }

  if is_set { '1' } else { '0' }
}

pub proof fn paths_nest(outer: Prefix, inner: Prefix) {
  claim outer.contains(inner) == inner.path().starts_with(outer.path())

  same_digits(outer.net.first, inner.net.first, outer.length())
}

// A block's path sorts before those of its pieces, and only other pieces of it come in between.
pub proof fn pieces_follow_their_block(block: Prefix, between: Prefix, piece: Prefix) {
  require block.contains(piece)
  claim block.path() <= piece.path()
  claim if block.path() <= between.path() <= piece.path() { block.contains(between) }

  paths_nest(block, piece)
}

proof fn same_digits(a: Addr, b: Addr, length: Length) {
  claim addr.shares_prefix(a, length, b) == every i in 0..length + 1 { digit(a, i) == digit(b, i) }

  if length > 0 {
    same_digits(a, b, length - 1)
    one_more_digit(a, b, length)
  }
}

proof fn one_more_digit(a: Addr, b: Addr, length: Length) {
  require length > 0
  claim addr.shares_prefix(a, length, b)
    == (addr.shares_prefix(a, length - 1, b) and digit(a, length) == digit(b, length))
}

// ## A prefix's first and last addresses

// An address as a key, which sorts in numeric order, with IPv4 before IPv6.
pub data Position { version: Int, high: u64, low: u64 }
pub Position is Ordered

pub fn Prefix.start(self) -> Position { position_of(@net.first) }

fn Prefix.end(self) -> Position { position_of(@net.last()) }

fn position_of(address: Addr) -> Position {
  match address {
    :v4(low) => Position { version: 4, high: 0, low }
    :v6(high, low) => Position { version: 6, high, low }
  }
}

// ## A prefix as a key
// A proof knows how the store orders texts, but not Positions. A path would do, but can be four
// times as long, and every open request has one of these in memory.

const key_size = 43

// Its family, and then its first address, its length and an origin, at four bits to a letter.
pub fn Prefix.key(self, origin: u32) -> Text {
  claim never panics

  key_of(@start(), u8(@length()), origin)
}

// The keys of all of its pieces are between these two. So are those of the few blocks that cover it
// and start where it does.
pub fn Prefix.least_key(self) -> Text {
  // The mask changes nothing, but a proof isn't told that a Net has no bits set past its length.
  (start, mask) = (@start(), position_of(@net.mask()))
  key_of(Position { ..start, high: start.high & mask.high, low: start.low & mask.low }, 0, 0)
}

pub fn Prefix.greatest_key(self) -> Text { key_of(@end(), 255, u32.max_value()) }

fn key_of(position: Position, length: u8, origin: u32) -> Text {
  claim result.size == key_size
    and every i in 0..key_size { result[i] == letter(position, length, origin, i) }
  claim never panics

  var key = ""
  for at in 0..key_size { key.push(letter(position, length, origin, at)) }

  key
}

fn letter(position: Position, length: u8, origin: u32, at: Length) -> u8 {
  bits: u64 = match at {
    0 => if position.version == 4 { 4 } else { 6 }
    1..=16 => position.high >> (64 - 4 * at)
    17..=32 => position.low >> (128 - 4 * at)
    33 => length >> 4
    34 => length
    35..=41 => origin >> (168 - 4 * at)
    else => origin
  }

  'a' + u8(bits & 15)
}

pub proof fn keys_are_distinct(a: Prefix, a_origin: u32, b: Prefix, b_origin: u32) {
  claim (a.key(a_origin) == b.key(b_origin)) == (a == b and a_origin == b_origin)
}

pub proof fn pieces_are_between_keys(block: Prefix, piece: Prefix, origin: u32) {
  require block.contains(piece)
  claim block.least_key() <= piece.key(origin) <= block.greatest_key()

  more_bits_sort_later(piece.start(), u8(piece.length()), origin, block.end())
}

proof fn more_bits_sort_later(a: Position, length: u8, origin: u32, b: Position) {
  require a.version == b.version, (a.high & b.high) == a.high, (a.low & b.low) == a.low
  claim key_of(a, length, origin) <= key_of(b, 255, u32.max_value())
}
