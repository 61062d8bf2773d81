// Splits ticks by weight along a row of parts, such as the groups that are reading.
//
// For each *edge* between two parts, this keeps the weight to its left, and the ticks that were
// given to its left. A part's ticks are the difference between its two edges. No edge depends on
// another, so they are all moved at once, as vectors.
//
// The numbers are floats, since vectors multiply and round those fastest. They are always whole and
// exact, because `try_split` refuses any that are too large for that.

import ./units { Ticks, Weight }

const lanes = 8

// An F64 has 53 bits. The 5 that are spare keep the error in `try_split` well inside its margin.
const exact_limit = F64(1 << 48)

type Block { weights: [F64; lanes] = [0.0; lanes], ticks: [F64; lanes] = [0.0; lanes] }

// Part n lies between edges n and n + 1. Past the last part's edge, the weights are 0.
pub type Edges {
  blocks: List<Block> = [],
  pub readonly size: Size = 0,
  pub readonly total_weight: Int = 0,
  total_ticks: Int = 0,
}
  tested claim @size / lanes < @blocks.size and @weight_at(0) == 0.0 and @ticks_at(0) == 0.0
  tested claim @weight_at(@size) == F64(@total_weight) and @ticks_at(@size) == F64(@total_ticks)
  tested claim every edge in @size + 1..@blocks.size * lanes { @weight_at(edge) == 0.0 }
  tested claim every edge in 1..=@size {
    @ticks_at(edge - 1) <= @ticks_at(edge) <= exact_limit
      and @ticks_at(edge).floor() == @ticks_at(edge)
  }

pub fn Edges.new() -> Edges { Edges { blocks: [Block {}] } }

// The ticks that a part has been given.
pub fn Edges.part(self, place: Size) -> Int { whole(@ticks_at(place + 1) - @ticks_at(place)) }

pub fn Edges.weight(self, place: Size) -> Int { whole(@weight_at(place + 1) - @weight_at(place)) }

// Adds a part at the end, with no ticks.
pub fn Edges.push(edit self, weight: Weight) {
  @size += 1
  @total_weight += weight
  if @size / lanes == @blocks.size { @blocks.push(Block {}) }

  edit block = @blocks[@size / lanes]
  block.weights[@size % lanes] = F64(@total_weight)
  block.ticks[@size % lanes] = F64(@total_ticks)
}

// Removes a part, and returns its ticks. The last part moves to its place.
pub fn Edges.swap_remove(edit self, place: Size) -> Int {
  require place < @size

  (weight, ticks) = (@weight(place), @part(place))
  last = @size - 1
  if place < last {
    shift(
      edit @blocks[..last / lanes + 1],
      after: @weight_at(place),
      weight: F64(@total_weight - weight) - @weight_at(last),
      ticks: F64(@total_ticks - ticks) - @ticks_at(last),
    )
  }

  @blocks[@size / lanes].weights[@size % lanes] = 0.0
  @size = last
  @total_weight -= weight
  @total_ticks -= ticks
  ticks
}

// Gives each part its share of `ticks`, or returns false if the numbers are too large. An edge
// gains (ticks * its weight + offset) / total_weight, rounded down.
pub fn Edges.try_split(edit self, ticks: Ticks, offset: Int) -> Bool {
  require 0 <= offset < @total_weight

  total = F64(@total_weight)
  if F64(ticks + 1) * total + F64(@total_ticks) > exact_limit { return false }

  // The extra half puts each quotient at least 0.5 / total away from a whole number. Rounding
  // errors come to under (ticks + 1) / 2^50, which is less.
  unit = 1.0 / total
  add_shares(edit @blocks[..@size / lanes + 1], F64(ticks) * unit, (F64(offset) + 0.5) * unit)
  @total_ticks += ticks
  true
}

fn Edges.weight_at(self, edge: Size) -> F64 { @blocks[edge / lanes].weights[edge % lanes] }

fn Edges.ticks_at(self, edge: Size) -> F64 { @blocks[edge / lanes].ticks[edge % lanes] }

fn whole(edge: F64) -> Int { edge.to_int() else panic("every edge is exact") }

simd fn add_shares(edit blocks: [Block], step: F64, start: F64) {
  for edit block in blocks {
    for k in 0..lanes { block.ticks[k] += (block.weights[k] * step + start).floor() }
  }
}

// Adds to each edge whose weight is over `after`.
simd fn shift(edit blocks: [Block], after: F64, weight: F64, ticks: F64) {
  for edit block in blocks {
    var weights = block.weights, row = block.ticks
    for k in 0..lanes {
      row[k] += if weights[k] > after { ticks } else { 0.0 }
    }

    for k in 0..lanes {
      weights[k] += if weights[k] > after { weight } else { 0.0 }
    }

    block = Block { weights, ticks: row }
  }
}
