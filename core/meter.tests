import random

// Returns a meter on which each group holds the lock once.
fn held_by(weights: [Weight]) -> Meter {
  var meter = Meter.new()
  for group, weight in weights {
    meter.add_group()
    _ = meter.start_hold(group, weight)
  }

  meter
}

fn Meter.charges(self) -> List<Int> { List.filled_by(@group_count(), group => @charged(group)) }

test "a group's overlapping readers are charged once" {
  var meter = held_by([1])
  meter.charge(0, 10)
  _ = meter.start_hold(0, 1)
  meter.charge(10, 20)
  _ = meter.end_hold(0)
  meter.charge(20, 30)
  _ = meter.end_hold(0)
  meter.charge(30, 99)
  expect meter.charges() == [30] and meter.total == 30
}

test "overlapping groups split the time by weight" {
  var meter = held_by([1000, 3000])
  meter.charge(7, 107)
  expect meter.charges() == [25, 75]
}

test "single ticks are spread over the class" {
  var meter = held_by([1, 2, 3])
  for now in 0..600 { meter.charge(now, now + 1) }
  expect meter.charges() == [100, 200, 300]
}

test "the longest time can be split between the largest weights" {
  var meter = held_by([1_000_000, 999_999, 1])
  meter.charge(0, (1 << 62) - 1)
  expect meter.charges().sum() == (1 << 62) - 1
}

test "each part is within a tick of exact" (weights: List<Weight>, from: u32, ticks: u32) {
  var meter = held_by(weights)
  meter.charge(from, Int(from) + ticks)
  whole = weights.sum()
  for group, weight in weights {
    expect (meter.charged(group) * whole - Int(ticks) * weight).abs() < whole
  }
}

// The class is charged for `ticks`, and then nobody is for `gap`. One group leaves and comes back.
data Beat {
  ticks: Int where 1 <= it <= 4,
  gap: Int where 0 <= it <= 3,
  leaver: Int where 0 <= it < 3,
}

test "rounding favors no group, whatever the weights and the rhythm of calls" (
  weights: [Weight; 3],
  first: Beat,
  others: [Beat?; 3],
  start: u32,
) {
  rhythm = [first] + others.filter_map(beat => beat)
  var meter = held_by(weights), now = Int(start)
  for call in 0..2500 {
    Beat { ticks, gap, leaver } = rhythm[call % rhythm.size]
    meter.charge(now, now + ticks)
    now += ticks + gap
    _ = meter.end_hold(leaver)
    _ = meter.start_hold(leaver, weights[leaver])
  }

  // This is the square root of the number of calls. A bias would grow with the number itself.
  whole = weights.sum()
  for group, weight in weights {
    expect (meter.charged(group) * whole - meter.total * weight).abs() <= 50 * whole
  }
}

// Charges a class whose weights are about `weight`, as its members leave and come back, and returns
// whether each paid what integer arithmetic says.
fn splits_exactly(seed: Int, groups: Size, weight: Weight, ticks: Ticks) -> Bool {
  var rng = random.new(seed)
  weights = List.filled_by(groups, _ => Weight(weight - rng.below(min(weight, 4))))
  var meter = held_by(weights), expected = List.filled(groups, 0), now = rng.below(1 << 40)
  whole = weights.sum()
  for _ in 0..8 {
    length = ticks - rng.below(min(ticks, 4))
    var carry = i128(now % whole)
    for group in meter.holders {
      due = i128(length) * weights[group] + carry
      expected[group] += Int(due / whole)
      carry = due % whole
    }

    meter.charge(now, now + length)
    now += length
    leaver = rng.below(groups)
    _ = meter.end_hold(leaver)
    _ = meter.start_hold(leaver, weights[leaver])
  }

  meter.charges() == expected
}

test "vectors split as integers do, on both sides of the size at which they give up" (seed: u32) {
  groups = [2, 7, 8, 9, 50][seed % 5]
  weight = [1, 5, 999, 1_000_000][seed / 5 % 4]
  largest = (1 << 48) / (groups * weight)
  for ticks in [3, largest / 9, largest / 2, largest, largest * 100] {
    expect splits_exactly(seed, groups, weight, ticks)
  }
}
