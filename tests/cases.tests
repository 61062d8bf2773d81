// Worked cases, in which `advance` is called at each alarm and before asking about giving way, and
// at no other time.

import ../arbiter { Alarm, Arbiter, GroupReport, Mode, Options, Ticket, Ticks, Weight }
import ./inputs { case_options }

const a = 0
const b = 1
const c = 2
const d = 3

// `grants` has the time at which each ticket, by its serial number, got the lock.
type Timeline { arbiter: Arbiter, grants: Map<Int, Ticks> = Map() }

// A is the only group that may be a borrower.
fn Timeline.new(
  weights: [Weight],
  options: Options = case_options,
  is_borrower: Bool = false,
) -> Timeline {
  var arbiter = Arbiter.new(options)
  for group, weight in weights { _ = arbiter.add_group(weight, is_borrower and group == a) }
  Timeline { arbiter }
}

// With none, `linger` is left at its default.
fn lingering(linger: Ticks?, idle_after: Ticks = 100) -> Options {
  var options = Options { slice: 10, max_credit: 50, idle_after }
  if linger is some(ticks) { options.linger = ticks }
  options
}

fn Timeline.note_grants(edit self) {
  for ticket in @arbiter.granted { @grants[ticket.serial] = @arbiter.now() }
}

// Follows the alarms that come before `end`.
fn Timeline.run_until(edit self, end: Ticks) {
  while @arbiter.next_alarm() is some(alarm) and alarm.at < end {
    @arbiter.advance(alarm.at)
    @note_grants()
  }
}

fn Timeline.ask(edit self, group: Size, mode: Mode, at: Ticks) -> Ticket {
  @run_until(at)
  ticket = @arbiter.request(group, mode, at)
  if @arbiter.status(ticket) == :holding { @grants[ticket.serial] = at }
  @note_grants()
  ticket
}

fn Timeline.release(edit self, ticket: Ticket, at: Ticks) {
  @run_until(at)
  @arbiter.release(ticket, at)
  @note_grants()
}

fn Timeline.set_weight(edit self, group: Size, weight: Weight, at: Ticks) {
  @run_until(at)
  @arbiter.set_weight(group, weight, at)
  @note_grants()
}

// Makes a write that has to be granted at once.
fn Timeline.write(edit self, group: Size, from: Ticks, to: Ticks) {
  ticket = @ask(group, :write, from)
  expect @arbiter.status(ticket) == :holding
  @release(ticket, to)
}

fn Timeline.held_and_borrowed(self, group: Size) -> (Ticks, Ticks) {
  report = @arbiter.report(group)
  (report.held, report.borrowed)
}

// When a ticket got the lock, or will if nobody else asks or releases.
fn Timeline.granted_at(self, ticket: Ticket) -> Ticks? {
  var future = copy self
  future.run_until(1_000_000)
  future.grants.get(ticket.serial)
}

// The groups that are told to give way at some time.
fn Timeline.told_at(edit self, at: Ticks) -> List<Int> {
  @run_until(at)
  @arbiter.advance(at)
  @note_grants()
  List.filled_by(@arbiter.group_count(), group => group).filter(g => @arbiter.should_give_way(g))
}

// A writes from 0 to 4, and B asks to write at 1.
fn after_first_write(linger: Ticks?) -> (Timeline, Ticket) {
  var timeline = Timeline.new([1, 1, 1], lingering(linger))
  first = timeline.ask(a, :write, 0)
  waiter = timeline.ask(b, :write, 1)
  timeline.release(first, 4)
  (timeline, waiter)
}

fn handover_at(linger: Ticks?) -> Ticks? {
  (timeline, waiter) = after_first_write(linger)
  timeline.granted_at(waiter)
}

test handover_at {
  3    => 7
  0    => 4
  7    => 10
  none => 10
}

test "with a linger of 0, the release itself hands the lock on" {
  (timeline, waiter) = after_first_write(linger: 0)
  expect timeline.arbiter.granted == [waiter]
}

test "an owner that's back in time keeps its slice, which gets no longer" {
  var (timeline, waiter) = after_first_write(linger: 3)
  again = timeline.ask(a, :write, 6)
  timeline.release(again, 8)
  expect timeline.granted_at(again) == 6 and timeline.granted_at(waiter) == 10
}

test "an owner that's back after exactly linger is too late" {
  var (timeline, waiter) = after_first_write(linger: 3)
  again = timeline.ask(a, :write, 7)
  expect timeline.granted_at(waiter) == 7 and timeline.granted_at(again) is none
}

test "an owner that still has a caller waiting hasn't gone" {
  var timeline = Timeline.new([1, 1, 1], lingering(0))
  first = timeline.ask(a, :write, 0)
  waiter = timeline.ask(b, :write, 1)
  second = timeline.ask(a, :write, 2)
  timeline.release(first, 4)
  timeline.release(second, 6)
  expect timeline.granted_at(second) == 4 and timeline.granted_at(waiter) == 6
}

test "linger is timed from the owner's last request, even one that's given up" {
  var timeline = Timeline.new([1, 1, 1], lingering(3))
  first = timeline.ask(a, :read, 0)
  other = timeline.ask(c, :read, 0)
  timeline.release(first, 1)
  timeline.release(timeline.ask(a, :write, 2), 5)
  waiter = timeline.ask(b, :write, 5)
  timeline.release(other, 6)
  expect timeline.granted_at(waiter) == 8
}

fn handover_after_readers(linger: Ticks?) -> Ticks? {
  var timeline = Timeline.new([1, 1, 1], lingering(linger))
  first = timeline.ask(a, :read, 0)
  other = timeline.ask(c, :read, 0)
  timeline.release(first, 1)
  waiter = timeline.ask(b, :write, 1)
  timeline.release(other, 5)
  expect (timeline.arbiter.granted == [waiter]) == (linger is not none)
  timeline.granted_at(waiter)
}

test handover_after_readers {
  3    => 5
  none => 10
}

test "a heavy user still sits out on a free lock" {
  var timeline = Timeline.new([1, 3], lingering(3))
  timeline.release(timeline.ask(b, :write, 0), 0)
  first = timeline.ask(a, :write, 0)
  timeline.release(first, 23)
  again = timeline.ask(a, :write, 23)
  expect timeline.granted_at(first) == 3 and timeline.granted_at(again) == 80
}

test "an owner that keeps coming straight back never brings the alarm forward" {
  var (timeline, _) = after_first_write(linger: 3)
  var alarms = List<Ticks>()
  for now in 4..9 {
    holder = timeline.ask(a, :write, now)
    alarms.push(timeline.arbiter.next_alarm()?.at else 0)
    timeline.release(holder, now + 1)
    alarms.push(timeline.arbiter.next_alarm()?.at else 0)
  }

  expect alarms == [7, 8, 8, 9, 9, 10, 10, 10, 10, 10]
}

// D makes an empty read at each multiple of 50 in this range.
fn Timeline.poll(edit self, from: Ticks, to: Ticks) {
  for at in from..=to {
    if at % 50 == 0 { @release(@ask(d, :read, at), at) }
  }
}

// Beside D, of weight 100, A writes from 10 to 30, and asks to read at 31. This stops at 100.
fn with_reader_in_debt() -> (Timeline, Ticket) {
  var timeline = Timeline.new([1, 1, 1, 100], lingering(none))
  timeline.poll(0, 0)
  timeline.release(timeline.ask(a, :write, 10), 30)
  reader = timeline.ask(a, :read, 31)
  timeline.poll(31, 100)
  (timeline, reader)
}

test "a waiting reader is let in when the last writer turns idle, and keeps its debt" {
  var (timeline, reader) = with_reader_in_debt()
  timeline.release(reader, 135)
  expect timeline.granted_at(reader) == 130 and timeline.arbiter.report(a).held == 25

  writer = timeline.ask(a, :write, 136)
  timeline.poll(136, 2000)
  expect timeline.arbiter.status(writer) == :waiting
  expect timeline.granted_at(writer) is some(at) and at <= 2030
}

test "a reader that's spared starts no slice" {
  var (timeline, reader) = with_reader_in_debt()
  timeline.release(reader, 131)
  again = timeline.ask(a, :read, 132)
  timeline.release(again, 133)
  writer = timeline.ask(b, :write, 133)
  expect timeline.granted_at(again) == 132 and timeline.granted_at(writer) == 133
}

test "a reader that was spared sits out again while a writer is active" {
  var (timeline, reader) = with_reader_in_debt()
  timeline.release(reader, 135)
  timeline.release(timeline.ask(b, :write, 136), 136)
  again = timeline.ask(a, :read, 147)
  timeline.poll(147, 200)
  expect timeline.granted_at(again) == 236
}

test "a holder is told to give way when its slice ends, until the waiter gives up" {
  var timeline = Timeline.new([1, 1, 1], lingering(none))
  _ = timeline.ask(a, each(Mode.all), 0)
  waiter = timeline.ask(b, :write, 1)
  expect timeline.told_at(9) == [] and timeline.told_at(10) == [a]

  timeline.release(waiter, 12)
  expect timeline.told_at(12) == []
}

test "a group isn't told to give way to its own waiter, but another reader is" {
  var timeline = Timeline.new([1, 1, 1], lingering(none))
  _ = timeline.ask(a, :read, 0)
  _ = timeline.ask(c, :read, 0)
  _ = timeline.ask(a, :write, 1)
  _ = timeline.ask(b, :write, 1)
  expect timeline.told_at(9) == [c] and timeline.told_at(10) == [a, c]
}

// B, of weight 3, makes an empty write at 0. A writes from 0 to 20, and then asks again.
fn after_long_write(mode: Mode, is_borrower: Bool = true) -> (Timeline, Ticket) {
  var timeline = Timeline.new([1, 3], is_borrower: is_borrower)
  timeline.write(b, 0, 0)
  timeline.write(a, 0, 20)
  again = timeline.ask(a, mode, 20)
  (timeline, again)
}

test "a borrower is lent the lock that it would have sat out" {
  var (timeline, loan) = after_long_write(:write)
  expect timeline.granted_at(loan) == 20
  for at in 20..=120 { expect timeline.told_at(at) == [] }
  timeline.release(loan, 120)
  expect timeline.held_and_borrowed(a) == (120, 100)

  (without_loans, turn) = after_long_write(:write, is_borrower: false)
  expect without_loans.granted_at(turn) == 80
}

// A's loan is recalled at 30, and it releases at 34 and asks again. B holds from 34 to 35.
fn after_recall() -> (Timeline, Ticket) {
  var (timeline, loan) = after_long_write(:write)
  expect timeline.told_at(29) == []
  waiter = timeline.ask(b, :write, 30)
  for at in 30..=34 { expect timeline.told_at(at) == [a] }
  timeline.release(loan, 34)
  again = timeline.ask(a, :write, 34)
  timeline.release(waiter, 35)
  expect timeline.granted_at(waiter) == 34
  (timeline, again)
}

test "a recalled group borrows again once the debt that it added has worn off" {
  var (timeline, again) = after_recall()
  expect timeline.granted_at(again) == 46
  timeline.run_until(47)
  expect timeline.held_and_borrowed(a) == (34, 10)
}

test "debt from a later turn doesn't stop a group borrowing" {
  var (timeline, again) = after_recall()
  timeline.release(again, 36)
  timeline.write(a, 200, 500)
  loan = timeline.ask(a, :write, 500)
  timeline.release(loan, 510)
  expect timeline.granted_at(loan) == 500 and timeline.held_and_borrowed(a) == (344, 20)
}

test "debt that's waived during a recalled hold doesn't excuse what's added after it" {
  var (timeline, loan) = after_long_write(:read)
  second = timeline.ask(a, :read, 21)

  // B turns idle at 1,000. That leaves only A, whose second reader recalls the loan and goes in.
  timeline.release(second, 1010)
  expect timeline.granted_at(second) == 1000
  waiter = timeline.ask(b, :write, 1010)
  timeline.release(loan, 1014)
  timeline.release(waiter, 1014)
  again = timeline.ask(a, :write, 1014)
  expect timeline.granted_at(again) == 1026
}

test "a loan leaves the borrower's debt as it was" {
  var (timeline, loan) = after_long_write(:write)
  timeline.release(loan, 120)
  holder = timeline.ask(b, :write, 120)
  _ = timeline.ask(a, :write, 120)
  expect timeline.granted_at(holder) == 120
  expect timeline.told_at(179) == [] and timeline.told_at(180) == [b]
}

test "a reader that's let in beside a loan recalls it" {
  var (timeline, loan) = after_long_write(:read)
  reader = timeline.ask(b, :read, 30)
  expect timeline.granted_at(loan) == 20 and timeline.granted_at(reader) == 30
  for at in 30..=38 { expect timeline.told_at(at) == [] }
  for ticket in [loan, reader] { timeline.release(ticket, 38) }
  expect timeline.held_and_borrowed(a) == (32, 10) and timeline.held_and_borrowed(b) == (6, 0)
}

test "a loan stays recalled when the waiter gives up" {
  var (timeline, loan) = after_long_write(:write)
  timeline.release(timeline.ask(b, :write, 30), 31)
  expect timeline.told_at(31) == []
  timeline.release(loan, 50)
  expect timeline.held_and_borrowed(a) == (50, 10)
}

test "a borrower's second reader isn't let in beside its loan" {
  var (timeline, loan) = after_long_write(:read)
  second = timeline.ask(a, :read, 21)
  timeline.release(loan, 30)
  expect timeline.granted_at(second) == 30 and timeline.held_and_borrowed(a) == (30, 10)
}

// B has weight 2. A and then B make an empty write at 0. C writes until `ends_at`, and then A for
// 20.
fn after_two_long_writes(ends_at: Ticks) -> Timeline {
  var timeline = Timeline.new([1, 2, 1], is_borrower: true)
  for group in [a, b] { timeline.write(group, 0, 0) }
  timeline.write(c, 0, ends_at)
  timeline.write(a, ends_at, ends_at + 20)
  timeline
}

test "the lock isn't lent past a group that's earlier in line" {
  var timeline = after_two_long_writes(8)
  first = timeline.ask(c, :write, 28)
  loan = timeline.ask(a, :write, 28)
  timeline.release(first, 33)
  expect timeline.granted_at(first) == 32 and timeline.arbiter.granted == [loan]
  expect timeline.arbiter.total_held() == 29
}

test "an alarm recalls a loan when a waiter has finished sitting out" {
  var timeline = after_two_long_writes(20)
  loan = timeline.ask(a, :write, 40)
  waiter = timeline.ask(c, :write, 41)
  expect timeline.granted_at(loan) == 40

  is_asking = each(true, false)
  if is_asking {
    expect timeline.told_at(79) == [] and timeline.told_at(80) == [a]
  }

  timeline.release(loan, 90)
  expect timeline.held_and_borrowed(a) == (70, 40) and timeline.arbiter.granted == [waiter]
}

test "a loan waits for the end of a slice" {
  var timeline = Timeline.new([1, 3], lingering(none, idle_after: 1000), is_borrower: true)
  first = timeline.ask(a, :write, 0)
  waiter = timeline.ask(b, :write, 0)
  expect timeline.told_at(9) == [] and timeline.told_at(10) == [a]

  timeline.release(first, 20)
  loan = timeline.ask(a, :write, 20)
  timeline.release(waiter, 21)
  expect timeline.granted_at(waiter) == 20 and timeline.granted_at(loan) == 30
}

test "a borrower's waiter isn't woken early to find that it's still first in line" {
  var timeline = after_two_long_writes(30)
  _ = timeline.ask(a, :write, 50)
  own = timeline.ask(a, :write, 50)
  _ = timeline.ask(c, :write, 50)

  // A is 10 behind C, and on loan gains only a quarter of each tick.
  expect timeline.arbiter.next_alarm() == Alarm { at: 90, ticket: own }
}

test "a group that's ahead works off the same ticks at its new share" {
  var (timeline, again) = after_long_write(:write, is_borrower: false)
  timeline.set_weight(a, 3, at: 20)
  timeline.run_until(51)
  expect timeline.granted_at(again) == 50
  expect timeline.arbiter.report(a) == GroupReport { weight: 3, held: 20, longest_wait: 30 }
}

// When A's second write is granted. C has weight 100, and never asks for the lock.
fn turn_after_new_weight(group: Size, weight: Weight, at: Ticks) -> Ticks? {
  var timeline = Timeline.new([1, 3, 100])
  timeline.write(b, 0, 0)
  timeline.write(a, 0, 20)
  again = timeline.ask(a, :write, 20)
  timeline.set_weight(group, weight, at)
  timeline.granted_at(again)
}

test turn_after_new_weight {
  a, 1, 20  => 80
  b, 1, 40  => 60
  c, 50, 40 => 80
  b, 7, 40  => 120
  b, 7, 80  => 80
}

test "a new weight counts from partway through a hold" {
  var timeline = Timeline.new([1, 3])
  timeline.write(b, 0, 0)
  first = timeline.ask(a, :write, 0)
  timeline.set_weight(a, 3, at: 8)
  timeline.release(first, 20)
  again = timeline.ask(a, :write, 20)
  expect timeline.granted_at(again) == 44
}

test "a new weight counts from partway through a loan, which goes on" {
  var (timeline, loan) = after_long_write(:write)
  timeline.set_weight(a, 3, at: 50)
  timeline.release(loan, 120)
  expect timeline.granted_at(loan) == 20 and timeline.held_and_borrowed(a) == (120, 100)

  holder = timeline.ask(b, :write, 120)
  _ = timeline.ask(a, :write, 120)
  expect timeline.granted_at(holder) == 120
  expect timeline.told_at(149) == [] and timeline.told_at(150) == [b]
}

test "overlapping readers split only later time by a new weight" {
  var timeline = Timeline.new([1, 3])
  readers = [a, b].map(group => timeline.ask(group, :read, 0))
  timeline.set_weight(b, 1, at: 40)
  for reader in readers { timeline.release(reader, 60) }
  expect timeline.held_and_borrowed(a) == (20, 0) and timeline.held_and_borrowed(b) == (40, 0)
  expect timeline.arbiter.total_held() == 60
}

test "a group that isn't ahead keeps its place in line" {
  var timeline = Timeline.new([1, 2, 2])
  timeline.set_weight(a, 2, at: 0)
  timeline.write(b, 0, 4)
  holder = timeline.ask(a, :write, 4)
  _ = timeline.ask(b, :write, 4)
  first = timeline.ask(c, :write, 4)
  change: (Size, Weight)? = each(none, (b, 1), (c, 4), (b, 1_000_000), (c, 1_000_000))
  if change is some((group, weight)) { timeline.set_weight(group, weight, at: 28) }
  timeline.release(holder, 34)
  expect timeline.granted_at(first) == 34
}

// At 36, A is 17.5 ticks ahead, of which 2.5 are left from what it added after the recall.
fn loan_after_new_weight(weight: Weight) -> Ticks? {
  var (timeline, again) = after_recall()
  timeline.set_weight(a, weight, at: 36)
  timeline.granted_at(again)
}

test loan_after_new_weight {
  1 => 46
  2 => 43
  3 => 41
}

// A saves all the credit that it may by 1,000, and then asks to write. It goes from weight 1 to 100
// at one of these stages, and all of them are at 1,000.
type Stage = idle | waiting | given_up | holding | away

// After those stages, A keeps the lock for as long as it can, beside a newcomer of weight 100.
fn newcomers_turn_after(stage: Stage) -> Ticks? {
  var timeline = Timeline.new([1, 1])
  if stage == :idle { timeline.set_weight(a, 100, at: 1000) }
  blocker = timeline.ask(b, :write, 1000)
  first = timeline.ask(a, :write, 1000)
  if stage is :waiting | :given_up { timeline.set_weight(a, 100, at: 1000) }
  if stage == :given_up { timeline.release(first, 1000) }
  timeline.release(blocker, 1000)
  if stage == :holding { timeline.set_weight(a, 100, at: 1000) }
  if stage is :given_up | :away { timeline.release(first, 1000) }
  if stage == :away { timeline.set_weight(a, 100, at: 1000) }

  var holder = if stage is :given_up | :away { timeline.ask(a, :write, 1000) } else { first }
  newcomer = timeline.ask(timeline.arbiter.add_group(100), :write, 1000)
  for at in 1010..9000 by 10 {
    next = timeline.ask(a, :write, at)
    timeline.release(holder, at)
    if timeline.arbiter.granted == [newcomer] { return at }
    holder = next
  }

  none
}

test "a higher weight doesn't multiply the credit that a group has saved by being idle" {
  expect newcomers_turn_after(each(Stage.all)) == 1050
}

test "a group with all its credit keeps its place in line, however high its new weight" {
  var timeline = Timeline.new([1, 1, 1])
  holder = timeline.ask(c, :write, 1000)
  first = timeline.ask(a, :write, 1000)
  impatient = timeline.ask(a, :write, 1000)
  _ = timeline.ask(b, :write, 1000)
  timeline.set_weight(a, 1_000_000, at: 1005)
  timeline.release(impatient, 1006)
  timeline.release(holder, 1020)
  expect timeline.arbiter.granted == [first]
}

test "a write keeps its place when its group's read ends, since another has given way for it" {
  var timeline = Timeline.new([1, 1])
  (other, own) = (timeline.ask(b, :read, 1000), timeline.ask(a, :read, 1000))
  writer = timeline.ask(a, :write, 1020)
  _ = timeline.ask(b, :write, 1020)
  timeline.set_weight(a, 100, at: 1020)
  expect timeline.told_at(1020) == [b]
  for reader in [own, other] { timeline.release(reader, 1020) }
  expect timeline.arbiter.granted == [writer]
}

test "a reader joins as soon as the group before it has lost its padding" {
  var timeline = Timeline.new([1, 2, 1])
  _ = timeline.ask(c, :read, 1000)
  _ = timeline.ask(a, :read, 1000)
  _ = timeline.ask(a, :write, 1000)
  reader = timeline.ask(b, :read, 1000)
  timeline.set_weight(a, 100, at: 1000)
  expect timeline.granted_at(reader) == 1001
}

// A's write wins a slice that outlasts `idle_after`, and A reads for all of it while B waits.
test "a brief wait behind a light reader isn't repaid many times over" {
  weight = each(100, 10_000)
  var timeline = Timeline.new([1, weight], Options { slice: 100, max_credit: 50, idle_after: 50 })
  timeline.write(a, 0, 0)
  reader = timeline.ask(a, :read, 0)
  var holder = timeline.ask(b, :read, 0)
  timeline.release(reader, 100)
  expect timeline.granted_at(holder) == 100

  newcomer = timeline.ask(timeline.arbiter.add_group(weight), :write, 100)
  for at in 110..=300 by 10 {
    if timeline.arbiter.status(newcomer) == :holding { break }
    next = timeline.ask(b, :write, at)
    timeline.release(holder, at)
    holder = next
  }

  expect timeline.arbiter.status(newcomer) == :holding
}

// Beside D, of weight 100, A is about 19 ticks ahead when its reads are spared at 140. B tries to
// write at 150, and A's reads end at these times. This returns how long A's next write sits out.
fn sitting_out_after_spared_reads(ends: [Ticks]) -> Ticks? {
  var (timeline, first) = with_reader_in_debt()
  timeline.release(first, 135)
  reads = ends.map(_ => timeline.ask(a, :read, 140))
  timeline.poll(150, 150)
  writer = timeline.ask(b, :write, 150)
  timeline.release(writer, 150)
  for index, end in ends { timeline.release(reads[index], end) }
  again = timeline.ask(a, :write, 200)
  timeline.poll(200, 9000)
  timeline.granted_at(again).map(at => at - 200)
}

// Each tick of debt takes 101 to wear off. The reads cost nothing, 10 ticks or 49.
test sitting_out_after_spared_reads {
  [150]                     => 1836
  [160]                     => 1846
  [199]                     => 4910
  [160, 170, 180, 190, 199] => 4910
}

test "nobody sits out for an empty slice" {
  var timeline = Timeline.new([1, 10], Options { slice: 100, max_credit: 50, idle_after: 1000 })
  timeline.write(a, 0, 0)
  waiter = timeline.ask(b, :write, 0)
  timeline.release(waiter, 110)
  expect timeline.granted_at(waiter) == 100
  timeline.write(a, 200, 200)
}
