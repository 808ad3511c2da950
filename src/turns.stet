// Every change to the store is made here, so that none is dropped for the time that it takes.
//
// The store drops a change that has run for two minutes if another is waiting in its queue. So a
// slow change shuts a door, and the others wait outside that. Quick ones all go in at once, and so
// can share one sync of the disk.
import error
import tasks
import server/rules
import server/saved_state
import server/slots
import ./state { State, database }

// No peer has these names, so they aren't the slots of anyone's reads.
const door = "the store's door"
const front = "the front of the store's queue"

// The door shuts once a change has been at the front this long.
const quick_time = 1s

// Those that got in behind it leave after this long, which is well within the two minutes.
const max_time_in_queue = 90s

// One that leaves the queue may just have been saved, so each has to be safe to make again.
pub fn change<T: Copy + Owned, E: Copy + Owned>(edit_state: saved_state.Edit<State, T, E>) -> T {
  run(() => database.change(rules.no_caller(), edit_state))
}

fn run<T: Owned, E: Copy>(attempt: fn() -> T fails E | error.Error) -> T {
  loop {
    _ = slots.run_when_free(door, () => 1, forever, () => true)
      else fail error.unavailable("the portal is stopping")
    if tasks.cancel_when(() => keep_trying(attempt), shut_the_door_or_leave) is some(answer) {
      return answer
    }
  }
}

// It runs beside a change, and cancels it by returning if that isn't at the front in time.
fn shut_the_door_or_leave() {
  _ = slots.run_when_free(front, () => 1, max_time_in_queue, () => {
    if tasks.sleep(quick_time) is :woke {
      _ = slots.run_when_free(door, () => 1, forever, () => tasks.sleep(forever))
    }
  })
}

// The store's own upkeep doesn't wait at the door, and may make a change start again. That has
// nothing more to do once it has caught up with the writes. Returns none if it's canceled.
fn keep_trying<T: Owned, E: Copy>(attempt: fn() -> T fails E | error.Error) -> T? {
  loop {
    return attempt() catch error.Error(failure) {
      if tasks.is_canceled() { return none }
      if failure.cause is not :slow { fail failure }
      Log.line("a change will start again: {failure}")
      _ = tasks.sleep(1s)
      continue
    }
  }
}
