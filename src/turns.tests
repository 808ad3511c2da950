// Work takes no time in a test, so these use a stand-in for the store. It drops a change just as
// the real one has been seen to. slow/long_changes.py tries the real one.
import random
import tasks
import ./statement { Word }

shared port Store = StandIn { join, leave, take_turn, end_turn }

// Writers take the turn in order. The next takes it by force from one that has had it two minutes.
type StandIn { waiting: List<Int> = [], holder: (Int, Moment)? = none }

fn StandIn.join(edit self, writer: Int) { @waiting.push(writer) }

fn StandIn.leave(edit self, writer: Int) { @waiting.retain(other => other != writer) }

fn StandIn.take_turn(edit self, writer: Int, now: Moment) -> Bool {
  if @waiting.first() != writer or (@holder is some((_, since)) and now - since < 2m) {
    return false
  }

  @leave(writer)
  @holder = (writer, now)
  true
}

// Returns whether the writer still had it.
fn StandIn.end_turn(edit self, writer: Int) -> Bool {
  if @holder?.0 != writer { return false }
  @holder = none
  true
}

with Store = StandIn {}

const sync_time = 5s

fn too_slow() -> error.Error { error.failed("it took too long", :slow, :store) }

fn work_on_store(writer: Int, work: Duration) {
  Store.join(writer)
  while not Store.take_turn(writer, Clock.now()) {
    if tasks.sleep(100ms) is not :woke {
      Store.leave(writer)
      fail error.failed("it was interrupted", :stopped, :store)
    }
  }

  _ = tasks.uncanceled(forever, () => tasks.sleep(work))
  if not Store.end_turn(writer) { fail too_slow() }
  if tasks.is_canceled() { fail error.failed("it was interrupted", :stopped, :store) }
  _ = tasks.uncanceled(forever, () => tasks.sleep(sync_time))
}

test "however long changes take, and whenever they come, each is saved" (seed: u64) {
  set_time_limit(120s)
  var rng = random.new(seed)
  times = [0s, 1s, 29s, 31s, 59s, 119s, 121s, 5m]
  writes = List.filled_by(2 + rng.below(4), _ => (times[rng.below(8)], times[rng.below(8)]))

  began = Clock.now()
  _ = tasks.map_index(writes.size, writer => {
    (arrival, work) = writes[writer]
    _ = tasks.sleep(arrival + 10ms * writer)
    run(() => work_on_store(writer, work))
  })

  // A change that begins just as it's told to leave is worked out twice.
  var due = 0s
  for (arrival, work) in writes.sorted_by(write => write.0) {
    due = max(due, arrival) + work * 2 + sync_time + 1s
  }

  expect Clock.now() - began <= due
}

test "long changes that wait for each other are each worked out once" {
  began = Clock.now()
  gap = each(0s, 1s, 1m)
  _ = tasks.map_index(4, writer => {
    _ = tasks.sleep(gap * writer)
    run(() => work_on_store(writer, 5m))
  })

  expect Clock.now() - began < 21m
}

test "a change is made again if the store drops it for its own upkeep" {
  _ = tasks.all(
    () => run(() => work_on_store(1, 5m)),
    () => {
      _ = tasks.sleep(1m)
      work_on_store(2, 0s)
    },
  )
}

test "quick changes wait for the disk together" {
  began = Clock.now()
  _ = tasks.map_index(10, writer => run(() => work_on_store(writer, 0s)))
  expect Clock.now() - began < 2 * sync_time
}

test "a change that fails for anything but time isn't made again" {
  expect run(() => { fail error.failed("the disk is full", :full, :store) }) fails error.Error {
    cause: :full,
    ..,
  }
}

test "a shutdown ends the wait behind a long change" {
  began = Clock.now()
  arrival = each(1s, 1m)
  _ = tasks.all(
    () => run(() => work_on_store(1, 5m)),
    () => {
      _ = tasks.sleep(arrival)
      expect tasks.limit_waits(10s, () => run(() => work_on_store(2, 0s))) fails error.Error { .. }
      expect Clock.now() - began < arrival + 11s
    },
  )
}

test "no peer can be named as one of the locks is" { expect Word.of(each(door, front)) is none }
