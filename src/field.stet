// Arithmetic on bytes as the field GF(256), where both adding and subtracting are `^`.

// Multiplies by x, modulo x^8 + x^4 + x^3 + x^2 + 1.
fn doubled(a: u8) -> u8 {
  (a <<% 1) ^ (if a >= 0x80 { 0x1d } else { 0 })
}

pub fn times(a: u8, b: u8) -> u8 {
  var product: u8 = 0, addend = a
  for bit in 0..8 {
    if ((b >> bit) & 1) == 1 { product ^= addend }
    addend = doubled(addend)
  }

  product
}

// Returns a^254, since a^255 is 1. Zero has no inverse, and gives zero.
pub fn inverse(a: u8) -> u8 {
  var product: u8 = 1, square = a
  for _ in 0..7 {
    square = times(square, square)
    product = times(product, square)
  }

  product
}

// Adds `factor` times each byte of `bytes` to the same byte of `total`. Coding a file spends its
// time here.
pub simd fn add_multiple(edit total: [u8], factor: u8, bytes: [u8]) {
  require total.size == bytes.size
  claim every at in 0..total.size { total[at] == (old total)[at] ^ times(factor, bytes[at]) }

  // Tables of 16 bytes fit in vector registers, so look up each half of a byte separately.
  var low = [u8(0); 16], high = [u8(0); 16]
  for half in 0..16 {
    invariant every done in 0..half {
      low[done] == times(factor, u8(done)) and high[done] == times(factor, u8(done) << 4)
    }

    low[half] = times(factor, u8(half))
    high[half] = times(factor, u8(half) << 4)
  }

  for at, byte in bytes {
    proof halves_add_up(factor, byte)
    total[at] ^= low[byte & 15] ^ high[byte >> 4]
  }
}

proof fn halves_add_up(factor: u8, byte: u8) {
  claim times(factor, byte) == times(factor, byte & 15) ^ times(factor, (byte >> 4) << 4) by bits
}

// The laws of a field, which the erasure code's proof rests on.

pub proof fn zero_and_one(a: u8) {
  claim times(a, 0) == 0 and times(0, a) == 0 and times(a, 1) == a and times(1, a) == a by bits
}

pub proof fn commutes(a: u8, b: u8) { claim times(a, b) == times(b, a) by bits }

pub proof fn associates(a: u8, b: u8, c: u8) {
  claim times(times(a, b), c) == times(a, times(b, c)) by bits
}

pub proof fn distributes(a: u8, b: u8, c: u8) {
  claim times(a, b ^ c) == times(a, b) ^ times(a, c) by bits
}

pub proof fn inverts(a: u8) { claim a == 0 or times(inverse(a), a) == 1 by bits }

pub proof fn zero_product(a: u8, b: u8) { claim (times(a, b) == 0) == (a == 0 or b == 0) by bits }
