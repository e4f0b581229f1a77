// The memory that counts toward a full server.
fn Ledger.counted(edit self, in_use: Size) -> Int { in_use - @still_held(in_use) }

test "a revocation never raises the memory that's counted" (
  earlier: List<(Size, Size)>,
  before: Size,
  after: Size,
) {
  var ledger = Ledger {}
  for (from, to) in earlier { ledger.record(from, to) }
  counted = ledger.counted(before)
  ledger.record(before, after)
  expect ledger.counted(after) == min(counted, after)
}

test "writes count in full, and so does memory that was freed and used again" {
  var ledger = Ledger {}
  ledger.record(before: 100, after: 130)
  expect ledger.counted(135) == 105
  ledger.record(before: 135, after: 145)
  expect ledger.counted(145) == 105 and ledger.counted(115) == 105
  expect ledger.counted(145) == 135
}
