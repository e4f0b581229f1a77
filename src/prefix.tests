fn cidr(text: Str) -> Prefix {
  Prefix.read(text) else panic("the test's prefix is malformed")
}

test "a prefix needs a length, and no bits past it" {
  text = each(
    "",
    "10.0.0.0",
    "10.0.0.0/",
    "10.0.0.1/24",
    "10.0.0.0/33",
    "10.0.0.0/-1",
    "10.0.0.0/08",
    "010.0.0.0/8",
    "10.0.0/8",
    "256.0.0.0/8",
    " 10.0.0.0/8",
    "10.0.0.0/8/8",
    "2001:db8::",
    "2001:db8::1/32",
    "2001:db8::/129",
    "fe80::%eth0/64",
  )

  expect Prefix.read(text) is none
}

expect "{cidr("2001:DB8:0::/32")}" == "2001:db8::/32"
expect Prefix.read("{cidr("::ffff:10.0.0.0/104")}") == cidr("::ffff:a00:0/104")
expect cidr("0.0.0.0/0").contains(cidr("255.255.255.255/32"))
expect cidr("10.0.0.0/8").contains(cidr("10.0.0.0/8"))
expect not cidr("10.0.0.0/8").contains(cidr("10.0.0.0/7"))
expect not cidr("10.0.0.0/8").overlaps(cidr("11.0.0.0/8"))
expect cidr("2001:db8::/63").contains(cidr("2001:db8:0:1:8000::/65"))

// The families are apart, however an address is written.
expect not cidr("::/0").overlaps(cidr("10.0.0.0/8"))
expect not cidr("10.0.0.0/8").overlaps(cidr("::ffff:10.0.0.0/104"))

expect cidr("10.0.0.0/8").path() == "400001010"
expect cidr("::/0").path() == "6"
expect cidr("0:0:0:1:8000::/66").path() == "6" + "0".repeat(63) + "110"

fn around(address: Addr, length: u8) -> Prefix {
  bits = length % if address is :v4(_) { 33 } else { 129 }
  Prefix { net: addr.Net.new(address, bits) else panic("the length fits the family") }
}

test "a prefix reads back as itself" (address: Addr, length: u8) {
  prefix = around(address, length)
  expect Prefix.read("{prefix}") == prefix
}

test "prefixes compare as their ranges do" (x: Addr, y: Addr, m: u8, n: u8) {
  (a, b) = (around(x, m), around(each(x, y), n))
  expect a.contains(b) == (a.start() <= b.start() and b.end() <= a.end())
  expect a.overlaps(b) == (a.start() <= b.end() and b.start() <= a.end())
}

test "keys sort as prefixes do, and a block's bounds have its pieces" (
  x: Addr,
  y: Addr,
  m: u8,
  n: u8,
  i: u32,
  j: u32,
) {
  (a, b) = (around(x, m), around(each(x, y), n))
  expect (a.key(i) <= b.key(j)) == ((a.start(), a.length(), i) <= (b.start(), b.length(), j))
  expect (a.least_key() <= b.key(j) <= a.greatest_key())
    == (a.contains(b) or a.start() == b.start())
}
