// What follows from the claims on Requests.

part of requests

// The counts and the queues tell the truth about the tickets. No waiter is lost from its queue, and
// the one in front is the oldest.
pub proof fn Requests.is_truthful(self) {
  claim every ticket: Ticket {
    if @holder(ticket) is some(request) {
      request.group < @group_count()
        and @holder_count(request.group) > 0
        and ticket.serial <= @last_serial
        and @waiter(ticket) is none
    }
  }

  claim every ticket: Ticket {
    if @waiter(ticket) is some(request) {
      request.group < @group_count()
        and @waiter_count(request.group) > 0
        and ticket.serial <= @last_serial
        and @front(request.group) is some(first)
        and first.serial <= ticket.serial
    }
  } by {
    @front_is_oldest(ticket.slot)
  }

  claim every group: Int {
    if @front(group) is some(first) { @waiter(first) is some(request) and request.group == group }
  }

  claim every group: Int { @holder_count(group) >= 0 and @waiter_count(group) >= 0 }
}

proof fn Requests.front_is_oldest(self, at: Int) {
  claim if @slots.get(at) is some(slot) and slot.status == :waiting {
    @front(slot.request.group) is some(first) and first.serial <= slot.serial
  }

  decreases @slots.get(at)?.serial else 0

  if @slots.get(at) is some(slot) and slot.status == :waiting and slot.before is some(other) {
    @front_is_oldest(other)
  }
}

// Returns one of a group's tickets that hold the lock, if its count says that it has any.
pub spec fn Requests.some_holder(self, group: Int) -> Ticket? {
  opaque

  claim if @holder_count(group) > 0 {
    result is some(ticket) and @holder(ticket) is some(request) and request.group == group
  }

  at = try @slots.find_where(slot => slot.status == :holding and slot.request.group == group)
  Ticket { slot: at, serial: @slots[at].serial }
}

pub proof fn Requests.has_front_if_waiting(self, group: Int) {
  claim if @waiter_count(group) > 0 { @front(group) is not none }

  if @slots.find_where(slot => slot.status == :waiting and slot.request.group == group)
      is some(at) {
    @front_is_oldest(at)
  }
}

pub proof fn Requests.counts_writes(self) {
  claim (@write_count() > 0) == any ticket: Ticket { @is_write(ticket) }

  if @slots.find_where(slot => slot.status != :finished and slot.request.mode == :write)
      is some(at) {
    prove @is_write(Ticket { slot: at, serial: @slots[at].serial })
  }
}
