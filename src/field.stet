// Arithmetic on bytes as the field GF(256), where both adding and subtracting are `^`.

// Multiplies by x, modulo x^8 + x^4 + x^3 + x^2 + 1.
fn doubled(a: u8) -> u8 {
  (a <<% 1) ^ (if a >= 0x80 { 0x1d } else { 0 })
}

pub fn times(a: u8, b: u8) -> u8 {
  var product: u8 = 0, addend = a
  for bit in 0..8 {
    if ((b >> bit) & 1) == 1 { product ^= addend }
    addend = doubled(addend)
  }

  product
}

// Returns a^254, since a^255 is 1. Zero has no inverse, and gives zero.
pub fn inverse(a: u8) -> u8 {
  var product: u8 = 1, square = a
  for _ in 0..7 {
    square = times(square, square)
    product = times(product, square)
  }

  product
}

// Adds `factor` times each byte of `bytes` to the same byte of `total`. Coding a file spends its
// time here.
pub fn add_multiple(edit total: [u8], factor: u8, bytes: [u8]) {
  require total.size == bytes.size
  claim every at in 0..total.size { total[at] == (old total)[at] ^ times(factor, bytes[at]) }

  products = List.filled_by(256, byte => times(factor, u8(byte)))
  for at, byte in bytes { total[at] ^= products[byte] }
}
