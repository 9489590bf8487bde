// These are from the tables of the field that QR codes use.
test times {
  0, 77  => 0
  1, 77  => 77
  2, 128 => 29
  16, 16 => 29
  29, 29 => 76
  2, 142 => 1
}

test "every byte but zero has an inverse" {
  for a in 1..256 { expect times(u8(a), inverse(u8(a))) == 1 }
}

test "adding a multiple works byte by byte" {
  var total: List<u8> = [1, 2, 3]
  add_multiple(edit total, 2, [0, 1, 128])
  expect total == [1, 0, 30]
}

test "adding a multiple agrees with multiplying, for every factor and byte" {
  bytes = List.filled_by(256, byte => u8(byte))
  for factor in bytes {
    var total = List.filled(256, u8(7))
    add_multiple(edit total, factor, bytes)
    expect total == bytes.map(byte => 7 ^ times(factor, byte))
  }
}
