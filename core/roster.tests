import ./requests { Request, Requests }

type Step = add(u8) | remove(u8)

test "each unit that has waiters has one lookout, and a successor is announced" (
  steps: List<Step>,
) {
  units = List.filled_by(3, _ => tasks.isolated(() => tasks.current_unit()))
  var roster = Roster.new(), requests = Requests.new(), waiters = List<(Ticket, UnitId)>()
  requests.add_group()
  for step in steps {
    match step {
      :add(pick) => {
        ticket = requests.add_waiter(Request { group: 0, mode: :read, asked_at: 0 })
        waiters.push((ticket, units[pick % 3]))
        roster.add(ticket, units[pick % 3])
      }
      :remove(pick) => if not waiters.is_empty() {
        (ticket, _) = waiters.remove(Int(pick) % waiters.size)
        before = roster.lookouts()
        expect roster.remove(ticket) == roster.lookouts().first_where(each => not before.has(each))
        expect not roster.has(ticket) and roster.remove(ticket) is none
        requests.finish(ticket)
      }
    }

    for (ticket, unit) in waiters {
      expect roster.has(ticket) and roster.is_lookout(ticket) == roster.lookouts().has(ticket)
      expect waiters.count(other => other.1 == unit and roster.is_lookout(other.0)) == 1
    }
  }
}
