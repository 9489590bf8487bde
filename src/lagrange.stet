// Lagrange's polynomial through some points, which are given as a list of xs and a list of ys.
// None of this runs.
import ./field { inverse, times }
import ./polynomial { plus, scaled, value, with_root }

// The polynomial that's zero at each of the xs, except for `source`.
pub spec fn vanishing(xs: [u8], source: u8) -> [u8] {
  claim result.size <= xs.size + 1
  claim if xs.has(source) { result.size <= xs.size }

  last = xs.last() else return [1]
  before = vanishing(xs[..xs.size - 1], source)
  if last == source { before } else { with_root(before, last) }
}

pub proof fn value_of_vanishing(xs: [u8], source: u8, x: u8) {
  claim value(vanishing(xs, source), x)
    == if xs.last() is some(last) {
      before = value(vanishing(xs[..xs.size - 1], source), x)
      if last == source { before } else { times(before, x ^ last) }
    } else {
      1
    }

  if xs.last() is some(last) {
    polynomial.value_with_root(vanishing(xs[..xs.size - 1], source), last, x)
  }
}

proof fn roots_of_vanishing(xs: [u8], source: u8, x: u8) {
  claim (value(vanishing(xs, source), x) == 0) == (x != source and xs.has(x))

  value_of_vanishing(xs, source, x)
  if xs.last() is some(last) {
    roots_of_vanishing(xs[..xs.size - 1], source, x)
    field.zero_product(value(vanishing(xs[..xs.size - 1], source), x), x ^ last)
  }
}

// The polynomial that's one at `source`, and zero at the other xs.
pub spec fn indicator(xs: [u8], source: u8) -> [u8] {
  claim if xs.has(source) { result.size <= xs.size }

  scaled(inverse(value(vanishing(xs, source), source)), vanishing(xs, source))
}

pub proof fn value_of_indicator(xs: [u8], source: u8, x: u8) {
  claim value(indicator(xs, source), x)
    == times(inverse(value(vanishing(xs, source), source)), value(vanishing(xs, source), x))

  polynomial.value_of_scaled(
    inverse(value(vanishing(xs, source), source)),
    vanishing(xs, source),
    x,
  )
}

proof fn indicator_indicates(xs: [u8], source: u8, x: u8) {
  require xs.has(x)
  claim value(indicator(xs, source), x) == if x == source { 1 } else { 0 }

  value_of_indicator(xs, source, x)
  roots_of_vanishing(xs, source, x)
  field.inverts(value(vanishing(xs, source), source))
}

// The sum of the terms for the first `count` points.
pub spec fn terms(xs: [u8], ys: [u8], count: Int) -> [u8] {
  require 0 <= count <= xs.size, xs.size == ys.size
  claim result.size <= xs.size

  if count == 0 { return [] }
  plus(terms(xs, ys, count - 1), scaled(ys[count - 1], indicator(xs, xs[count - 1])))
}

pub proof fn value_of_next_term(xs: [u8], ys: [u8], count: Int, x: u8) {
  require 0 <= count < xs.size, xs.size == ys.size
  claim value(terms(xs, ys, count + 1), x)
    == value(terms(xs, ys, count), x) ^ times(value(indicator(xs, xs[count]), x), ys[count])

  polynomial.value_of_plus(terms(xs, ys, count), scaled(ys[count], indicator(xs, xs[count])), x)
  polynomial.value_of_scaled(ys[count], indicator(xs, xs[count]), x)
  field.commutes(ys[count], value(indicator(xs, xs[count]), x))
}

proof fn terms_at_point(xs: [u8], ys: [u8], count: Int, at: Int) {
  require 0 <= count <= xs.size, 0 <= at < xs.size, xs.size == ys.size, xs.all_distinct(x => x)
  claim value(terms(xs, ys, count), xs[at]) == if at < count { ys[at] } else { 0 }

  if count > 0 {
    terms_at_point(xs, ys, count - 1, at)
    value_of_next_term(xs, ys, count - 1, xs[at])
    indicator_indicates(xs, xs[count - 1], xs[at])
    field.zero_and_one(ys[count - 1])
  }
}

// The value at `x` of the polynomial through all the points.
pub spec fn through(xs: [u8], ys: [u8], x: u8) -> u8 {
  require xs.size == ys.size

  value(terms(xs, ys, xs.size), x)
}

pub proof fn passes_through(xs: [u8], ys: [u8], at: Int) {
  require 0 <= at < xs.size, xs.size == ys.size, xs.all_distinct(x => x)
  claim through(xs, ys, xs[at]) == ys[at]

  terms_at_point(xs, ys, xs.size, at)
}

// As many other points of that polynomial give the same one. This is why any subset of shares
// works.
pub proof fn any_points_will_do(xs: [u8], ys: [u8], other_xs: [u8], other_ys: [u8], x: u8) {
  require xs.size == ys.size == other_xs.size == other_ys.size,
    other_xs.all_distinct(point => point)
  require every at in 0..xs.size { other_ys[at] == through(xs, ys, other_xs[at]) }
  claim through(other_xs, other_ys, x) == through(xs, ys, x)

  prove every at in 0..xs.size { through(other_xs, other_ys, other_xs[at]) == other_ys[at] } by {
    passes_through(other_xs, other_ys, at)
  }

  polynomial.agree_everywhere(
    terms(other_xs, other_ys, xs.size),
    terms(xs, ys, xs.size),
    other_xs,
    x,
  )
}
