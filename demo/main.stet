// A support desk and an export share a ticket table, each on a thread of its own. They do so first
// by taking turns, and then with a fair lock.

import cores
import fairlock { Lock, Locks }
import semaphore
import tasks

const run_time = 1s

data User { name: Text, weight: fairlock.Weight, hold: Duration }

const users: List<User> = [
  User { name: "export", weight: 1, hold: 20ms },
  User { name: "desk", weight: 3, hold: 100us },
]

locked port Turns = semaphore.Semaphore

// Stands for work on the ticket table.
fn use_table(user: User) { _ = Timer.sleep(user.hold) }

// Calls `visit` over and over for each user, and prints how many calls each one got through.
fn run_users(visit: concurrent fn(Int) fails tasks.CancelReason) {
  end = Clock.monotonic() + run_time
  counts = cores.map([0, 1], index => {
    var count = 0
    while Clock.monotonic() < end {
      visit(index)
      count += 1
    }

    count
  })

  Console.print("  {counts[0]} exports and {counts[1]} desk operations in {run_time}")
}

fn take_turns() {
  Console.print("Taking turns:")
  with Turns = semaphore.Semaphore.new(1) {
    run_users(index => semaphore.with_permit(Turns, () => use_table(users[index])))
  }
}

fn share_time() {
  Console.print("Sharing time:")
  with Locks = fairlock.provider() {
    tickets = Lock.new()
    groups = users.map(user => tickets.add_group(user.name, user.weight))
    run_users(index => tickets.write(groups[index], () => use_table(users[index])))

    for group in tickets.report().groups {
      Console.print(
        "  {group.name} (weight {group.weight}) held the lock for {group.held.ms()} ms, "
          + "and waited at most {group.longest_wait.ms()} ms"
      )
    }
  }
}

fn main() {
  take_turns()
  share_time()
}
