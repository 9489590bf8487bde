// Polynomials over GF(256), as lists of coefficients with the constant first. None of this runs.
// It's the mathematics behind the erasure code's claims.
import ./field { times }

pub spec fn value(p: [u8], x: u8) -> u8 {
  if p.is_empty() { 0 } else { p[0] ^ times(x, value(p[1..], x)) }
}

pub spec fn plus(p: [u8], q: [u8]) -> [u8] {
  claim result.size == max(p.size, q.size)

  if p.is_empty() { q } else if q.is_empty() { p } else { [p[0] ^ q[0]] + plus(p[1..], q[1..]) }
}

pub proof fn value_of_plus(p: [u8], q: [u8], x: u8) {
  claim value(plus(p, q), x) == value(p, x) ^ value(q, x)

  if not p.is_empty() and not q.is_empty() {
    value_of_plus(p[1..], q[1..], x)
    value_of_prefixed(p[0] ^ q[0], plus(p[1..], q[1..]), x)
    field.distributes(x, value(p[1..], x), value(q[1..], x))
  }
}

proof fn value_of_prefixed(constant: u8, p: [u8], x: u8) {
  claim value([constant] + p, x) == constant ^ times(x, value(p, x))
}

proof fn factors_swap(a: u8, b: u8, c: u8) {
  claim times(a, times(b, c)) == times(b, times(a, c))

  field.associates(a, b, c)
  field.commutes(a, b)
}

pub spec fn scaled(factor: u8, p: [u8]) -> [u8] {
  claim result.size == p.size

  if p.is_empty() { [] } else { [times(factor, p[0])] + scaled(factor, p[1..]) }
}

pub proof fn value_of_scaled(factor: u8, p: [u8], x: u8) {
  claim value(scaled(factor, p), x) == times(factor, value(p, x))

  if not p.is_empty() {
    value_of_scaled(factor, p[1..], x)
    field.distributes(factor, p[0], times(x, value(p[1..], x)))
    factors_swap(x, factor, value(p[1..], x))
  }
}

// Multiplies by (x - root).
pub spec fn with_root(p: [u8], root: u8) -> [u8] {
  claim result.size == p.size + 1

  plus([0] + p, scaled(root, p))
}

pub proof fn value_with_root(p: [u8], root: u8, x: u8) {
  claim value(with_root(p, root), x) == times(value(p, x), x ^ root)

  value_of_plus([0] + p, scaled(root, p), x)
  value_of_scaled(root, p, x)
  field.distributes(value(p, x), x, root)
  field.commutes(value(p, x), x)
  field.commutes(value(p, x), root)
}

// Divides by (x - root), and drops the remainder.
spec fn quotient(p: [u8], root: u8) -> [u8] {
  claim result.size == max(p.size - 1, 0)

  if p.size <= 1 { [] } else { [value(p[1..], root)] + quotient(p[1..], root) }
}

proof fn value_of_quotient(p: [u8], root: u8, x: u8) {
  claim value(p, x) == value(p, root) ^ times(x ^ root, value(quotient(p, root), x))

  if p.size <= 1 {
    field.zero_and_one(x)
    field.zero_and_one(root)
    field.zero_and_one(x ^ root)
  } else {
    value_of_quotient(p[1..], root, x)
    value_of_prefixed(value(p[1..], root), quotient(p[1..], root), x)
    division_step(x, root, value(p[1..], root), value(quotient(p[1..], root), x))
  }
}

proof fn division_step(x: u8, root: u8, remainder: u8, rest: u8) {
  claim times(x, remainder ^ times(x ^ root, rest))
    == times(root, remainder) ^ times(x ^ root, remainder ^ times(x, rest))

  factors_swap(x, x ^ root, rest)
  field.distributes(remainder, x, root)
  field.commutes(remainder, x ^ root)
}

// A polynomial with as many roots as coefficients is zero.
proof fn zero_everywhere(p: [u8], roots: [u8], x: u8) {
  require p.size <= roots.size, roots.all_distinct(root => root)
  require every root in roots { value(p, root) == 0 }
  claim value(p, x) == 0
  decreases roots.size

  if not p.is_empty() {
    spec first = roots[0]
    spec rest = quotient(p, first)
    prove every root in roots[1..] { value(rest, root) == 0 } by {
      prove root != first
      value_of_quotient(p, first, root)
      field.zero_product(root ^ first, value(rest, root))
    }

    zero_everywhere(rest, roots[1..], x)
    value_of_quotient(p, first, x)
    field.zero_and_one(x ^ first)
  }
}

// Two polynomials that agree at as many points as they have coefficients agree everywhere.
pub proof fn agree_everywhere(p: [u8], q: [u8], xs: [u8], x: u8) {
  require p.size <= xs.size, q.size <= xs.size, xs.all_distinct(point => point)
  require every point in xs { value(p, point) == value(q, point) }
  claim value(p, x) == value(q, x)

  prove every point in xs { value(plus(p, q), point) == 0 }

  zero_everywhere(plus(p, q), xs, x)
  value_of_plus(p, q, x)
}
