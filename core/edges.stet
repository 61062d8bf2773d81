// Splits ticks by weight along a row of parts, such as the groups that are reading.
//
// For each *edge* between two parts, this keeps the weight to its left, and the ticks that were
// given to its left. A part's ticks are the difference between its two edges. No edge depends on
// another, so they are all moved at once, as vectors.
//
// The numbers are floats, since vectors multiply and round those fastest. They are always whole and
// exact, because `try_split` refuses any that are too large for that.

part proofs/edges

import ./units { Ticks, Weight }

const lanes = 8

// An F64 has 53 bits. The 5 that are spare keep the error in `try_split` well inside its margin.
const exact_limit = F64(1 << 48)

// The weight of over four billion parts, which a float still holds exactly.
type Total = Int where 0 <= it <= 1 << 52

type Block { weights: [F64; lanes] = [0.0; lanes], ticks: [F64; lanes] = [0.0; lanes] }

// Edge n follows part n. The last part ends at the totals, so a lone part needs no floats. From
// there on, the blocks' weights are 0.
pub type Edges {
  blocks: List<Block> = [],
  pub readonly size: Size = 0,
  pub readonly total_weight: Total = 0,
  pub readonly total_ticks: Int = 0,
}
  claim @size - 1 <= @blocks.size * lanes
  claim if @size == 0 { @total_weight == 0 and @total_ticks == 0 }
  claim every edge in max(@size - 1, 0)..@blocks.size * lanes { weight_in(@blocks, edge) == 0.0 }

  // The floats are exact, and every part makes sense.
  claim 0 <= @total_ticks <= 1 << 48
  claim every edge in 0..@size - 1 {
    is_exact(weight_in(@blocks, edge)) and is_exact(ticks_in(@blocks, edge))
  }
  claim every place in 0..@size {
    1 <= @weight_of(place) <= 1_000_000 and @ticks_of(place) >= 0
  }

// A part's weight, and the ticks that it has been given.
pub data Part { weight: Int, ticks: Int }

pub fn Edges.new() -> Edges { Edges {} }

pub spec fn Edges.weight_of(self, place: Int) -> Int {
  @weight_before(place + 1) - @weight_before(place)
}

pub spec fn Edges.ticks_of(self, place: Int) -> Int {
  @ticks_before(place + 1) - @ticks_before(place)
}

pub spec fn Edges.weight_before(self, place: Int) -> Int {
  if place <= 0 { return 0 }
  if place >= @size { @total_weight } else { int_of(weight_in(@blocks, place - 1)) }
}

pub spec fn Edges.ticks_before(self, place: Int) -> Int {
  if place <= 0 { return 0 }
  if place >= @size { @total_ticks } else { int_of(ticks_in(@blocks, place - 1)) }
}

pub inline fn Edges.part(self, place: Size) -> Part {
  claim if place < @size {
    result.weight == @weight_of(place) and result.ticks == @ticks_of(place)
  }

  (left, right) = (@before(place), @before(place + 1))
  Part { weight: right.weight - left.weight, ticks: right.ticks - left.ticks }
}

// Adds a part at the end, with no ticks.
pub inline fn Edges.push(edit self, weight: Weight) {
  claim @size == old @size + 1 and @weight_of(old @size) == weight and @ticks_of(old @size) == 0
  claim @total_weight == old @total_weight + weight and @total_ticks == old @total_ticks
  claim every place in 0..old @size {
    @weight_of(place) == (old self).weight_of(place)
      and @ticks_of(place) == (old self).ticks_of(place)
  }

  if @size > 0 {
    edge = @size - 1
    if edge / lanes == @blocks.size { @blocks.push(Block {}) }
    edit block = @blocks[edge / lanes]
    block.weights[edge % lanes] = F64(@total_weight)
    block.ticks[edge % lanes] = F64(@total_ticks)
  }

  @size += 1
  @total_weight += weight
}

// Removes a part, and returns its ticks. The last part moves to its place.
pub inline fn Edges.swap_remove(edit self, place: Size) -> Int {
  require place < @size
  claim result == (old self).ticks_of(place) and @size == old @size - 1
  claim @total_weight == old @total_weight - (old self).weight_of(place)
  claim @total_ticks == old @total_ticks - result
  claim every other in 0..@size {
    was = if other == place { @size } else { other }
    @weight_of(other) == (old self).weight_of(was) and @ticks_of(other) == (old self).ticks_of(was)
  }

  proof edges_rise(self)
  removed = @part(place)
  last = @size - 1
  if place < last {
    weight = F64(@total_weight - removed.weight) - @weight_at(last - 1)
    ticks = F64(@total_ticks - removed.ticks) - @ticks_at(last - 1)
    proof shift_is_exact(self, place, weight, ticks)
    shift(edit @blocks[..last.ceil_div(lanes)], from: @weight_at(place), weight, ticks)
  }

  if last > 0 {
    @blocks[(last - 1) / lanes].weights[(last - 1) % lanes] = 0.0
  }

  @size = last
  @total_weight -= removed.weight
  @total_ticks -= removed.ticks

  // The edges after `place` have moved by the difference between the two parts.
  prove every other in 0..=last {
    change = if other > place { (old self).weight_of(last) - removed.weight } else { 0 }
    @weight_before(other) == (old self).weight_before(other) + change
  }

  prove every other in 0..=last {
    change = if other > place { (old self).ticks_of(last) - removed.ticks } else { 0 }
    @ticks_before(other) == (old self).ticks_before(other) + change
  }

  removed.ticks
}

// Gives each part its share of `ticks`, or returns false if the numbers are too large. An edge
// gains (ticks * its weight + offset) / total_weight, rounded down.
pub fn Edges.try_split(edit self, ticks: Ticks, offset: Int) -> Bool {
  require @size > 0, 0 <= offset < @total_weight
  claim @size == old @size and @total_weight == old @total_weight
  claim if result { @total_ticks == old @total_ticks + ticks } else { identical(self, old self) }
  claim every place in 0..@size {
    @weight_of(place) == (old self).weight_of(place)
      and @ticks_of(place) >= (old self).ticks_of(place)
  }

  total = F64(@total_weight)
  if F64(ticks + 1) * total + F64(@total_ticks) > exact_limit { return false }

  // The extra half puts each quotient at least 0.5 / total away from a whole number. Rounding
  // errors come to under (ticks + 1) / 2^50, which is less.
  unit = 1.0 / total
  proof split_is_exact(self, ticks, offset)
  add_shares(
    edit @blocks[..(@size - 1).ceil_div(lanes)],
    F64(ticks) * unit,
    (F64(offset) + 0.5) * unit,
  )

  @total_ticks += ticks
  true
}

// The sum of the parts before a place.
inline fn Edges.before(self, place: Size) -> Part {
  if place == 0 { return Part { weight: 0, ticks: 0 } }
  if place == @size { return Part { weight: @total_weight, ticks: @total_ticks } }
  Part { weight: whole(@weight_at(place - 1)), ticks: whole(@ticks_at(place - 1)) }
}

fn Edges.weight_at(self, edge: Size) -> F64 { @blocks[edge / lanes].weights[edge % lanes] }

fn Edges.ticks_at(self, edge: Size) -> F64 { @blocks[edge / lanes].ticks[edge % lanes] }

fn whole(edge: F64) -> Int { edge.to_int() else panic("every edge is exact") }

simd fn add_shares(edit blocks: [Block], step: F64, start: F64) {
  claim every edge in 0..blocks.size * lanes {
    (weight, ticks) = (weight_in(old blocks, edge), ticks_in(old blocks, edge))
    identical(weight_in(blocks, edge), weight)
      and identical(ticks_in(blocks, edge), ticks + share(weight, step, start))
  }

  for edit block in blocks {
    for k in 0..lanes { block.ticks[k] += (block.weights[k] * step + start).floor() }
  }
}

// Adds to each edge whose weight is `from` or more.
simd fn shift(edit blocks: [Block], from: F64, weight: F64, ticks: F64) {
  claim every edge in 0..blocks.size * lanes {
    was = weight_in(old blocks, edge)
    identical(weight_in(blocks, edge), shifted(was, was, from, weight))
      and identical(ticks_in(blocks, edge), shifted(ticks_in(old blocks, edge), was, from, ticks))
  }

  for edit block in blocks {
    var weights = block.weights, row = block.ticks
    for k in 0..lanes {
      row[k] += if weights[k] >= from { ticks } else { 0.0 }
    }

    for k in 0..lanes {
      weights[k] += if weights[k] >= from { weight } else { 0.0 }
    }

    block = Block { weights, ticks: row }
  }
}
