// Why the edges' floats behave as whole numbers do.

part of edges

spec fn weight_in(blocks: [Block], edge: Int) -> F64 {
  if 0 <= edge < blocks.size * lanes { blocks[edge / lanes].weights[edge % lanes] } else { 0.0 }
}

spec fn ticks_in(blocks: [Block], edge: Int) -> F64 {
  if 0 <= edge < blocks.size * lanes { blocks[edge / lanes].ticks[edge % lanes] } else { 0.0 }
}

spec fn int_of(x: F64) -> Int { x.to_int() else 0 }

spec fn fits(n: Int) -> Bool { -(1 << 52) <= n <= 1 << 52 }

// Whether a float is a whole number that's small enough to add without rounding.
spec fn is_exact(x: F64) -> Bool {
  opaque
  fits(int_of(x)) and F64(int_of(x)) == x
}

proof fn equals_add(x: F64, y: F64, u: F64, v: F64) {
  require x == u, y == v, x.abs() <= 1e16, y.abs() <= 1e16
  claim x + y == u + v and x - y == u - v
}

proof fn sum_is_exact(x: F64, y: F64) {
  require is_exact(x), is_exact(y)
  claim if fits(int_of(x) + int_of(y)) {
    is_exact(x + y) and int_of(x + y) == int_of(x) + int_of(y)
  }

  claim if fits(int_of(x) - int_of(y)) {
    is_exact(x - y) and int_of(x - y) == int_of(x) - int_of(y)
  }

  (a, b) = (int_of(x), int_of(y))
  equals_add(F64(a), F64(b), x, y)
}

proof fn floor_is_whole(x: F64) {
  require 0.0 <= x <= 1e15
  claim x.floor().to_int() is some(n) and F64(n) == x.floor() and n >= 0
}

proof fn floor_is_exact(x: F64, most: Int) {
  require 0 <= most <= 1 << 48, 0.0 <= x < F64(most + 1)
  claim is_exact(x.floor()) and 0 <= int_of(x.floor()) <= most

  floor_is_whole(x)
}

proof fn edges_rise(edges: Edges) {
  claim every b in 0..=edges.size {
    every a in 0..b {
      edges.weight_before(a) < edges.weight_before(b)
        and edges.ticks_before(a) <= edges.ticks_before(b)
    }
  }
}

// What `shift` makes of an edge's `value`.
spec fn shifted(value: F64, weight: F64, from: F64, change: F64) -> F64 {
  opaque
  value + if weight >= from { change } else { 0.0 }
}

proof fn shifted_is_exact(value: F64, weight: F64, from: F64, change: F64) {
  require is_exact(value), is_exact(weight), is_exact(from), is_exact(change)

  sum = int_of(value) + if int_of(weight) >= int_of(from) { int_of(change) } else { 0 }
  claim if fits(sum) {
    is_exact(shifted(value, weight, from, change))
      and int_of(shifted(value, weight, from, change)) == sum
  }

  sum_is_exact(value, change)
  sum_is_exact(value, 0.0)
}

proof fn padding_stays(weight: F64, from: F64, change: F64) {
  require weight == 0.0, is_exact(from), int_of(from) > 0
  claim shifted(weight, weight, from, change) == 0.0
}

// What `add_shares` adds to an edge.
spec fn share(weight: F64, step: F64, start: F64) -> F64 {
  opaque
  (weight * step + start).floor()
}

spec fn is_small(total: Int, ticks: Int, offset: Int) -> Bool {
  0 <= offset < total <= 1 << 48 and 0 <= ticks <= 1 << 48 and (ticks + 1) * total <= (1 << 48) + 1
}

spec fn step_of(total: Int, ticks: Int) -> F64 { F64(ticks) * (1.0 / F64(total)) }

spec fn start_of(total: Int, offset: Int) -> F64 { (F64(offset) + 0.5) * (1.0 / F64(total)) }

proof fn limit_is_exact(total: Int, ticks: Int, given: Int) {
  require 0 < total <= 1 << 52, 0 <= ticks < 1 << 62, 0 <= given <= 1 << 48
  require not (F64(ticks + 1) * F64(total) + F64(given) > exact_limit)
  claim (ticks + 1) * total <= (1 << 48) + 1 and ticks + given <= 1 << 48 and total <= 1 << 48
}

proof fn share_is_exact(weight: F64, total: Int, ticks: Int, offset: Int) {
  require is_small(total, ticks, offset), is_exact(weight), 0 <= int_of(weight) < total

  gain = share(weight, step_of(total, ticks), start_of(total, offset))
  claim is_exact(gain) and 0 <= int_of(gain) <= ticks

  floor_is_exact(weight * step_of(total, ticks) + start_of(total, offset), ticks)
}

proof fn gain_is_exact(given: F64, weight: F64, total: Int, ticks: Int, offset: Int) {
  require is_small(total, ticks, offset), is_exact(weight), 0 <= int_of(weight) < total
  require is_exact(given), 0 <= int_of(given) <= 1 << 48

  gain = share(weight, step_of(total, ticks), start_of(total, offset))
  claim is_exact(given + gain) and int_of(given + gain) == int_of(given) + int_of(gain)
  claim 0 <= int_of(gain) <= ticks

  share_is_exact(weight, total, ticks, offset)
  sum_is_exact(given, gain)
}

proof fn floats_rise(a: F64, b: F64, step: F64, start: F64) {
  require 0.0 <= a <= b <= 1e16, 0.0 <= step <= 1e16, 0.0 <= start <= 1e16
  claim share(a, step, start) <= share(b, step, start)
}

proof fn shares_rise(a: F64, b: F64, total: Int, ticks: Int, offset: Int) {
  require is_small(total, ticks, offset),
    is_exact(a),
    is_exact(b),
    0 <= int_of(a) <= int_of(b) < total

  (step, start) = (step_of(total, ticks), start_of(total, offset))
  claim int_of(share(a, step, start)) <= int_of(share(b, step, start))

  floats_rise(a, b, step, start)
  share_is_exact(b, total, ticks, offset)
}

// The float lemmas need this of each edge. Left to a search, it isn't found again in a program that
// imports this package (see slow/importer.sh).
proof fn edge_is_inside(edges: Edges, edge: Int) {
  require 0 <= edge < edges.size - 1

  (weight, ticks) = (weight_in(edges.blocks, edge), ticks_in(edges.blocks, edge))
  claim is_exact(weight) and 0 <= int_of(weight) < edges.total_weight
  claim is_exact(ticks) and 0 <= int_of(ticks) <= 1 << 48
  claim int_of(ticks) == edges.ticks_before(edge + 1)
  claim edge == 0 or int_of(weight_in(edges.blocks, edge - 1)) <= int_of(weight)

  edges_rise(edges)
  prove edges.weight_before(0) < edges.weight_before(edge + 1) < edges.weight_before(edges.size)
}

// Each edge gains a whole number, which is at least what the one before it gains, and at most what
// the total does.
proof fn split_is_exact(edges: Edges, ticks: Ticks, offset: Int) {
  total = edges.total_weight

  require 0 <= offset < total
  require not (F64(ticks + 1) * F64(total) + F64(edges.total_ticks) > exact_limit)

  (step, start) = (step_of(total, ticks), start_of(total, offset))
  claim edges.total_ticks + ticks <= 1 << 48
  claim every edge in 0..edges.size - 1 {
    gain = share(weight_in(edges.blocks, edge), step, start)
    after = ticks_in(edges.blocks, edge) + gain
    is_exact(after)
      and int_of(after) == edges.ticks_before(edge + 1) + int_of(gain)
      and 0 <= int_of(gain) <= ticks
  } by {
    edge_is_inside(edges, edge)
    gain_is_exact(ticks_in(edges.blocks, edge), weight_in(edges.blocks, edge), total, ticks, offset)
  }

  claim every edge in 1..edges.size - 1 {
    int_of(share(weight_in(edges.blocks, edge - 1), step, start))
      <= int_of(share(weight_in(edges.blocks, edge), step, start))
  } by {
    edge_is_inside(edges, edge - 1)
    edge_is_inside(edges, edge)
    shares_rise(
      weight_in(edges.blocks, edge - 1),
      weight_in(edges.blocks, edge),
      total,
      ticks,
      offset,
    )
  }

  limit_is_exact(total, ticks, edges.total_ticks)
}

// The edges from `place` on move by the difference between the last part and the one at `place`.
proof fn shift_is_exact(edges: Edges, place: Int, weight: F64, ticks: F64) {
  last = edges.size - 1

  require 0 <= place < last
  require identical(
    weight,
    F64(edges.total_weight - edges.weight_of(place)) - weight_in(edges.blocks, last - 1),
  )
  require identical(
    ticks,
    F64(edges.total_ticks - edges.ticks_of(place)) - ticks_in(edges.blocks, last - 1),
  )

  from = weight_in(edges.blocks, place)
  claim every edge in last..edges.blocks.size * lanes {
    shifted(weight_in(edges.blocks, edge), weight_in(edges.blocks, edge), from, weight) == 0.0
  } by {
    padding_stays(weight_in(edges.blocks, edge), from, weight)
  }

  claim every edge in 0..last {
    after = shifted(weight_in(edges.blocks, edge), weight_in(edges.blocks, edge), from, weight)
    change = if edge >= place { edges.weight_of(last) - edges.weight_of(place) } else { 0 }
    is_exact(after) and int_of(after) == edges.weight_before(edge + 1) + change
  } by {
    shifted_is_exact(weight_in(edges.blocks, edge), weight_in(edges.blocks, edge), from, weight)
  }

  claim every edge in 0..last {
    after = shifted(ticks_in(edges.blocks, edge), weight_in(edges.blocks, edge), from, ticks)
    change = if edge >= place { edges.ticks_of(last) - edges.ticks_of(place) } else { 0 }
    is_exact(after) and int_of(after) == edges.ticks_before(edge + 1) + change
  } by {
    shifted_is_exact(ticks_in(edges.blocks, edge), weight_in(edges.blocks, edge), from, ticks)
  }

  edges_rise(edges)
  change_is_exact(edges.total_weight - edges.weight_of(place), weight_in(edges.blocks, last - 1))
  change_is_exact(edges.total_ticks - edges.ticks_of(place), ticks_in(edges.blocks, last - 1))
}

proof fn change_is_exact(total: Int, edge: F64) {
  require 0 <= total, fits(total), is_exact(edge), 0 <= int_of(edge)
  claim is_exact(F64(total) - edge) and int_of(F64(total) - edge) == total - int_of(edge)

  sum_is_exact(F64(total), edge)
}
