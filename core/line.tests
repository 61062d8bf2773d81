type GroupNumber = Int where 0 <= it < 12

// The Bool says whether the group holds the lock, and `charge` raises the usage of those that do.
type Step = put(GroupNumber, u8, Bool) | remove(GroupNumber) | remove_first | charge(u8)

data PlainEntry { entry: Entry, is_holding: Bool }

fn Line.put_resting(edit self, entry: Entry) { @put(entry, is_holding: false, class_usage: 0) }

test "equal usage goes by arrival" {
  var line = Line.new()
  line.put(Entry { group: 0, usage: 5, arrival: 2 }, is_holding: each(false, true), class_usage: 3)
  line.put(Entry { group: 1, usage: 5, arrival: 1 }, is_holding: each(false, true), class_usage: 3)
  expect line.first(class_usage: 3)?.group == 1
}

test "it agrees with a list that's searched from end to end" (steps: List<Step>) {
  var line = Line.new(), plain = List<PlainEntry>(), class_usage: i128 = 0
  for arrival, step in steps {
    match step {
      :put(group, usage, is_holding) => {
        entry = Entry { group, usage, arrival }
        line.put(entry, is_holding, class_usage)
        plain.retain(other => other.entry.group != group)
        plain.push(PlainEntry { entry, is_holding })
      }
      :remove(group) => {
        line.remove(group)
        plain.retain(other => other.entry.group != group)
      }
      :remove_first => if line.first(class_usage)?.group is some(group) {
        line.remove(group)
        plain.retain(other => other.entry.group != group)
      }
      :charge(usage) => {
        class_usage += usage
        for edit other in plain {
          if other.is_holding { other.entry.usage += usage }
        }
      }
    }

    first = plain.min_by(other => (Int(other.entry.usage), other.entry.arrival))
    expect line.size() == plain.size
    expect line.first(class_usage) == first?.entry
  }
}

test "a long line comes out in order after moves and removals in its middle" {
  var line = Line.new()
  for group in 0..300 {
    line.put_resting(Entry { group, usage: group * 7 % 31, arrival: group })
  }

  for group in 0..300 {
    line.put_resting(Entry { group, usage: group * 101 % 300, arrival: group })
  }

  for group in 0..300 by 3 { line.remove(group) }

  var usages = List<Int>()
  while line.first(class_usage: 0)?.group is some(group) {
    usages.push(group * 101 % 300)
    line.remove(group)
  }

  expect usages.size == 200 and usages.is_sorted()
}
