type GroupNumber = Int where 0 <= it < 2

// A u8 picks one of the tickets that have been returned so far, even a finished one.
type Step = wait(GroupNumber) | hold(GroupNumber) | promote(u8) | finish(u8)

data PlainRequest { ticket: Ticket, group: Size, status: Status }

fn two_groups() -> Requests {
  var requests = Requests.new()
  for _ in 0..2 { requests.add_group() }
  requests
}

fn from_group(group: Size) -> Request { Request { group, mode: :write, asked_at: 0 } }

test "it agrees with a list of every request that was made" (steps: List<Step>) {
  var requests = two_groups(), plain = List<PlainRequest>()
  for step in steps {
    match step {
      :wait(group) => {
        ticket = requests.add_waiter(from_group(group))
        plain.push(PlainRequest { ticket, group, status: :waiting })
      }
      :hold(group) => {
        ticket = requests.add_holder(from_group(group))
        plain.push(PlainRequest { ticket, group, status: :holding })
      }
      :promote(pick) => if not plain.is_empty() {
        edit picked = plain[Int(pick) % plain.size]
        if picked.status == :waiting {
          requests.promote(picked.ticket)
          picked.status = :holding
        }
      }
      :finish(pick) => if not plain.is_empty() {
        edit picked = plain[Int(pick) % plain.size]
        if picked.status != :finished { requests.finish(picked.ticket) }
        picked.status = :finished
      }
    }

    expect plain.all(made => requests.status(made.ticket) == made.status)
    for group in 0..2 {
      oldest = plain.first_where(made => made.group == group and made.status == :waiting)
      expect requests.first_waiting(group) == oldest?.ticket
    }
  }
}

test "a steady turnover of requests needs no more memory" {
  var requests = two_groups()
  for _ in 0..1000 { requests.finish(requests.add_waiter(from_group(1))) }
  expect requests.slots.size == 1
}
