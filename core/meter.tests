import random

// Returns a meter on which each group holds the lock once.
fn held_by(weights: [Weight]) -> Meter {
  var meter = Meter.new()
  for group, weight in weights {
    meter.add_group()
    _ = meter.start_hold(group, weight)
  }

  meter
}

fn Meter.charges(self) -> List<Int> { List.filled_by(@group_count(), group => @charged(group)) }

test "a group's overlapping readers are charged once" {
  var meter = held_by([1])
  meter.charge(10)
  _ = meter.start_hold(0, 1)
  meter.charge(10)
  _ = meter.end_hold(0)
  meter.charge(10)
  _ = meter.end_hold(0)
  meter.charge(69)
  expect meter.charges() == [30] and meter.total == 30
}

test "overlapping groups split the time by weight" {
  var meter = held_by([1000, 3000])
  meter.charge(100)
  expect meter.charges() == [25, 75]
}

test "a new weight splits only later time, and keeps all of a group's holds" {
  var meter = held_by([1, 3])
  _ = meter.start_hold(0, 1)
  meter.charge(100)
  meter.set_weight(0, 9)
  expect meter.charges() == [25, 75]

  expect not meter.end_hold(0)
  meter.charge(100)
  expect meter.charges() == [100, 100] and meter.end_hold(0)
}

test "single ticks are spread over the class" {
  var meter = held_by([1, 2, 3])
  for _ in 0..600 { meter.charge(1) }
  for group, exact in [100, 200, 300] { expect (meter.charged(group) - exact).abs() <= 1 }
  expect meter.charges().sum() == 600
}

test "the longest time can be split between the largest weights" {
  var meter = held_by([1_000_000, 999_999, 1])
  meter.charge((1 << 62) - 1)
  expect meter.charges().sum() == (1 << 62) - 1
}

test "each part is within a tick of exact" (weights: List<Weight>, phase: u64, ticks: u32) {
  var meter = held_by(weights)
  meter.phase = phase
  meter.charge(ticks)
  whole = weights.sum()
  for group, weight in weights {
    expect (meter.charged(group) * whole - Int(ticks) * weight).abs() < whole
  }
}

// The class is charged for `ticks`, and then one group leaves and comes back.
data Beat { ticks: Int where 1 <= it <= 4, leaver: Int where 0 <= it < 3 }

// Repeats a rhythm for 2,500 calls. A bias would grow with that number, so this allows its root.
fn stays_near_exact(weights: [Weight], rhythm: [Beat], phase: u64) -> Bool {
  var meter = held_by(weights)
  meter.phase = phase
  for call in 0..2500 {
    Beat { ticks, leaver } = rhythm[call % rhythm.size]
    meter.charge(ticks)
    _ = meter.end_hold(leaver)
    _ = meter.start_hold(leaver, weights[leaver])
  }

  whole = weights.sum()
  every group, weight in weights {
    (meter.charged(group) * whole - meter.total * weight).abs() <= 50 * whole
  }
}

expect stays_near_exact([54, 2, 27_945], [Beat { ticks: 1, leaver: 0 }], phase: 0)

test "rounding favors no group, whatever the weights and the rhythm of calls" (
  weights: [Weight; 3],
  first: Beat,
  others: [Beat?; 3],
  phase: u64,
) {
  expect stays_near_exact(weights, [first] + others.filter_map(beat => beat), phase)
}

// Charges a class whose weights are about `weight`, as its members leave and come back, and returns
// whether each paid what integer arithmetic says.
fn splits_exactly(seed: Int, groups: Size, weight: Weight, ticks: Ticks) -> Bool {
  var rng = random.new(seed)
  weights = List.filled_by(groups, _ => Weight(weight - rng.below(min(weight, 4))))
  var meter = held_by(weights), expected = List.filled(groups, 0)
  meter.phase = u64(rng.below(1 << 62)) << 2
  whole = weights.sum()
  for _ in 0..8 {
    length = ticks - rng.below(min(ticks, 4))
    meter.charge(length)
    var carry = (i128(meter.phase) * whole) >> 64
    for group in meter.holders {
      due = i128(length) * weights[group] + carry
      expected[group] += Int(due / whole)
      carry = due % whole
    }

    leaver = rng.below(groups)
    _ = meter.end_hold(leaver)
    _ = meter.start_hold(leaver, weights[leaver])
  }

  meter.charges() == expected
}

test "vectors split as integers do, on both sides of the size at which they give up" (seed: u32) {
  groups = [2, 7, 8, 9, 50][seed % 5]
  weight = [1, 5, 999, 1_000_000][seed / 5 % 4]
  largest = (1 << 48) / (groups * weight)
  for ticks in [3, largest / 9, largest / 2, largest, largest * 100] {
    expect splits_exactly(seed, groups, weight, ticks)
  }
}
