// The requests that are waiting for the lock or holding it, with a queue for each group.
//
// The queues are doubly linked lists in one arena, so any request can leave in constant time, and a
// steady load allocates nothing.

import ./units { Mode, Ticks }

// Refers to one request. No two open requests have the same `slot`, and slots are small and reused,
// so a caller can index a list of its own by them. Serial numbers rise, and are never reused.
pub type Ticket { pub readonly slot: Size, pub readonly serial: Int }

pub Ticket is Equal

pub data Request { group: Size, mode: Mode, asked_at: Ticks }

pub type Status = waiting | holding | finished

type Slot { request: Request, serial: Int, status: Status, before: Size?, after: Size? }
type Queue { first: Size? = none, last: Size? = none }

pub type Requests {
  slots: List<Slot> = [],
  vacant: List<Size> = [],
  queues: List<Queue> = [],
  last_serial: Int = 0,
}

pub fn Requests.new() -> Requests { Requests {} }

// Makes a queue for one more group. Groups are numbered from 0.
pub fn Requests.add_group(edit self) { @queues.push(Queue {}) }

pub fn Requests.status(self, ticket: Ticket) -> Status {
  slot = @slots[ticket.slot]
  if slot.serial == ticket.serial { slot.status } else { :finished }
}

// Returns what was asked for. It means nothing if the ticket is finished.
pub fn Requests.get(self, ticket: Ticket) -> Request { @slots[ticket.slot].request }

pub fn Requests.has_waiter(self, group: Size) -> Bool { @queues[group].first is not none }

// Returns the request that has waited longest in a group.
pub fn Requests.first_waiting(self, group: Size) -> Ticket? {
  slot = try @queues[group].first
  Ticket { slot, serial: @slots[slot].serial }
}

// Returns the ticket that the next request will get.
pub fn Requests.next_ticket(self) -> Ticket {
  Ticket { slot: @vacant.last() else @slots.size, serial: @last_serial + 1 }
}

// Does what adding a request and finishing it would, if a slot is vacant.
pub fn Requests.skip_ticket(edit self) { @last_serial += 1 }

// Records a request that holds the lock without having waited.
pub fn Requests.add_holder(edit self, request: Request) -> Ticket { @add(request, :holding, none) }

// Records a request at the back of its group's queue.
pub fn Requests.add_waiter(edit self, request: Request) -> Ticket {
  last = @queues[request.group].last
  ticket = @add(request, :waiting, last)
  edit queue = @queues[request.group]
  if last is some(slot) { @slots[slot].after = ticket.slot } else { queue.first = ticket.slot }
  queue.last = ticket.slot
  ticket
}

// Turns a waiter into a holder.
pub fn Requests.promote(edit self, ticket: Ticket) {
  require @status(ticket) == :waiting

  @unlink(ticket.slot)
  @slots[ticket.slot].status = :holding
}

// Forgets a waiter or a holder.
pub fn Requests.finish(edit self, ticket: Ticket) {
  require @status(ticket) != :finished

  if @slots[ticket.slot].status == :waiting { @unlink(ticket.slot) }
  @slots[ticket.slot].status = :finished
  @vacant.push(ticket.slot)
}

fn Requests.add(edit self, request: Request, status: Status, before: Size?) -> Ticket {
  @last_serial += 1
  filled = Slot { request, serial: @last_serial, status, before, after: none }
  if @vacant.pop() is some(slot) {
    @slots[slot] = filled
    return Ticket { slot, serial: @last_serial }
  }

  @slots.push(filled)
  Ticket { slot: @slots.size - 1, serial: @last_serial }
}

fn Requests.unlink(edit self, slot: Size) {
  Slot { request, before, after, .. } = @slots[slot]
  edit queue = @queues[request.group]
  if before is some(other) { @slots[other].after = after } else { queue.first = after }
  if after is some(other) { @slots[other].before = before } else { queue.last = before }
}
