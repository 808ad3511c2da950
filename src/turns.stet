// Every change to the store is made here, so that none is dropped for the time that it takes.
//
// The store works on one change at a time, and queues the rest. It drops a change that has run for
// two minutes if another is waiting in that queue. So behind a slow change, the others have to wait
// somewhere else, and a door in front of the queue gives them that place:
//
// 1. A change waits until the door is open, and then joins the store's queue. Quick changes never
//    shut the door, so they all go in at once and can share one sync of the disk.
// 2. A watcher runs beside it. The store doesn't say whose turn it is, so the watchers line up for
//    a lock of their own, in the same order. The one that holds it is watching the front change.
// 3. Once that change has been at the front for `quick_time`, its watcher shuts the door, and keeps
//    it shut until the change ends.
// 4. A change that had got in behind it leaves the queue after `max_time_in_queue`, and goes back
//    to step 1.
import error
import tasks
import server/rules
import server/saved_state
import server/slots
import ./state { State, database }

// These two locks are keys in server/slots, where talk.stet also has a key for each peer's reads.
// That key is the peer's name, which can't have a space, so no peer can take either of these.
const door = "the store's door"  // It's shut while it's held.
const front = "the front of the store's queue"

const quick_time = 1s

// This is well within the store's two minutes.
const max_time_in_queue = 90s

// One that leaves the queue may just have been saved, so each has to be safe to make again.
pub fn change<T: Copy + Owned, E: Copy + Owned>(edit_state: saved_state.Edit<State, T, E>) -> T {
  run(() => database.change(rules.no_caller(), edit_state))
}

fn run<T: Owned, E: Copy>(attempt: fn() -> T fails E | error.Error) -> T {
  loop {
    wait_for_an_open_door()

    // Whichever of these two ends first cancels the other.
    if tasks.cancel_when(() => retry_if_dropped(attempt), watch_the_change) is some(answer) {
      return answer
    }
  }
}

// The only way to wait for a lock is to take it. This lets go at once, since to keep the door would
// shut it on the quick changes that come next.
fn wait_for_an_open_door() {
  _ = with_lock(door, forever, () => true) else fail error.unavailable("the portal is stopping")
}

// It returns by itself only if its change isn't at the front in time, which makes the change leave
// the queue. Otherwise it's canceled when the change ends, and that frees its locks.
fn watch_the_change() {
  _ = with_lock(front, max_time_in_queue, () => {
    if tasks.sleep(quick_time) is :woke { keep_the_door_shut_until_canceled() }
  })
}

// To wake would open the door, and would also cancel the change that it's shut for.
fn keep_the_door_shut_until_canceled() { _ = with_lock(door, forever, () => tasks.sleep(forever)) }

// Returns none, without running `work`, if the wait is canceled or lasts for `max_wait`.
fn with_lock<T>(lock: Str, max_wait: Duration, work: fn() -> T) -> T? {
  slots.run_when_free(lock, () => 1, max_wait, work)
}

// The store's own upkeep, such as compacting its files, joins the queue without passing the door.
// So a long change may still be dropped for it, and is then made again. That can't go on for ever,
// since only writes give the upkeep more to do, and the door is keeping them out.
//
// Returns none if the change is canceled, by its watcher or by a shutdown.
fn retry_if_dropped<T: Owned, E: Copy>(attempt: fn() -> T fails E | error.Error) -> T? {
  loop {
    return attempt() catch error.Error(failure) {
      if tasks.is_canceled() { return none }
      if failure.cause is not :slow { fail failure }
      Log.line("a change will start again: {failure}")
      _ = tasks.sleep(1s)
      continue
    }
  }
}
