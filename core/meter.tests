// Returns a meter on which each group holds the lock once.
fn held_by(weights: [Weight]) -> Meter {
  var meter = Meter.new()
  for group, weight in weights {
    meter.add_group()
    meter.start_hold(group, weight)
  }

  meter
}

test "a group's overlapping readers are charged once" {
  var meter = held_by([1])
  meter.charge(0, 10)
  meter.start_hold(0, 1)
  meter.charge(10, 20)
  meter.end_hold(0)
  meter.charge(20, 30)
  meter.end_hold(0)
  meter.charge(30, 99)
  expect meter.charges == [30] and meter.total == 30
}

test "overlapping groups split the time by weight" {
  var meter = held_by([1000, 3000])
  meter.charge(7, 107)
  expect meter.charges == [25, 75]
}

test "single ticks are spread over the class" {
  var meter = held_by([1, 2, 3])
  for now in 0..600 { meter.charge(now, now + 1) }
  expect meter.charges == [100, 200, 300]
}

test "the longest time can be split between the largest weights" {
  var meter = held_by([1_000_000, 999_999, 1])
  meter.charge(0, (1 << 62) - 1)
  expect meter.charges.sum() == (1 << 62) - 1
}

test "each part is within a tick of exact" (weights: List<Weight>, from: u32, ticks: u32) {
  var meter = held_by(weights)
  meter.charge(from, Int(from) + ticks)
  whole = weights.sum()
  for group, weight in weights {
    expect (meter.charges[group] * whole - Int(ticks) * weight).abs() < whole
  }
}
