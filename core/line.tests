type GroupNumber = Int where 0 <= it < 12
type Step = put(GroupNumber, u8) | remove(GroupNumber) | remove_first

fn line_for(groups: Size) -> Line {
  var line = Line.new()
  for _ in 0..groups { line.add_group() }
  line
}

test "equal usage goes by arrival" {
  var line = line_for(2)
  line.put(Entry { group: 0, usage: 5, arrival: 2 })
  line.put(Entry { group: 1, usage: 5, arrival: 1 })
  expect line.first() == 1
}

test "it agrees with a list that's searched from end to end" (steps: List<Step>) {
  var line = line_for(12), plain = List<Entry>()
  for arrival, step in steps {
    match step {
      :put(group, usage) => {
        entry = Entry { group, usage, arrival }
        line.put(entry)
        plain.retain(other => other.group != group)
        plain.push(entry)
      }
      :remove(group) => {
        line.remove(group)
        plain.retain(other => other.group != group)
      }
      :remove_first => if line.first() is some(group) {
        line.remove(group)
        plain.retain(other => other.group != group)
      }
    }

    expect line.size() == plain.size
    expect line.first() == plain.min_by(entry => (Int(entry.usage), entry.arrival))?.group
  }
}

test "a long line comes out in order after moves and removals in its middle" {
  var line = line_for(300)
  for group in 0..300 {
    line.put(Entry { group, usage: group * 7 % 31, arrival: group })
  }

  for group in 0..300 {
    line.put(Entry { group, usage: group * 101 % 300, arrival: group })
  }

  for group in 0..300 by 3 { line.remove(group) }

  var usages = List<Int>()
  while line.first() is some(group) {
    usages.push(group * 101 % 300)
    line.remove(group)
  }

  expect usages.size == 200 and usages.is_sorted()
}
