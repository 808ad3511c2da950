// Every gain and loss, and what each statement stood by at any time. Rows are only ever added.
import server/store
import ./assertion { Key, Version }
import ./line { Line }
import ./statement { Statement, Word }

// Both count from 1. A change is one assertion, retraction or change of rules, and its events have
// consecutive numbers.
pub type ChangeNumber = Int where it >= 0
pub type EventNumber = Int where it >= 0

pub type Cause =
  | asserted(key: Key, version: Version)
  | retracted(key: Key, version: Version)
  | rules

pub type Kind = gained | lost

pub data Event { kind: Kind, statement: Statement, change: ChangeNumber, cause: Cause }

// What one change did to a statement. A line is none while the statement doesn't stand.
pub data Difference { statement: Statement, was: Line?, now: Line? }

data EventIndexes { predicate: store.Index<Word> }

EventIndexes is store.Indexes<Int, Event> {
  fn add_keys(edit self, _number: Int, event: Event) {
    @predicate.add(Word(statement.parts_of(event.statement).predicate))
  }
}

pub type History {
  last_change: ChangeNumber = 0,
  pub readonly last_event: EventNumber = 0,
  events: store.Table<Int, Event, store.OnDisk, EventIndexes> = store.Table(),

  // The line that a statement stood by from that change on. An explanation is put together from
  // these, since to save one with each event would take a long chain's length squared.
  lines: store.Table<(Statement, Int), Line, store.OnDisk> = store.Table(),
}

pub History is store.Tables

pub fn History.new() -> History { History {} }

// No row was edited or removed, and each new one is numbered after all that was there.
pub spec fn History.grew_from(self, before: History) -> Bool {
  before.last_event <= @last_event
    and before.last_change <= @last_change
    and (every number: Int {
      @events.row(number) == before.events.row(number)
        or (before.events.row(number) is none and before.last_event < number <= @last_event)
    })
    and (every key: (Statement, Int) {
      @lines.row(key) == before.lines.row(key)
        or (before.lines.row(key) is none and before.last_change < key.1 <= @last_change)
    })
}

// Losses come first, so that a peer never holds both a corrected statement and its replacement.
pub fn History.record(edit self, cause: Cause, differences: [Difference]) {
  claim @grew_from(old self)

  if differences.is_empty() { return }
  @last_change += 1
  for difference in differences {
    if difference.now is none { @add_event(:lost, difference.statement, cause) }
  }

  for difference in differences {
    now = difference.now else continue
    @lines.insert((difference.statement, @last_change), now)
    if difference.was is none { @add_event(:gained, difference.statement, cause) }
  }
}

fn History.add_event(edit self, kind: Kind, statement: Statement, cause: Cause) {
  @last_event += 1
  @events.insert(@last_event, Event { kind, statement, change: @last_change, cause })
}

// Returns the first events after `cursor` that have one of these predicates, or any if there are
// none.
pub fn History.events_after(
  self,
  cursor: EventNumber,
  predicates: Set<Word>,
  limit: Size,
) -> List<(Int, Event)> {
  if predicates.is_empty() { return @events.all().after(cursor).limit(limit).to_list() }

  var numbers = List<Int>()
  for predicate in predicates {
    numbers.append(
      @events.all_with_key(it => it.predicate, predicate).after(cursor).limit(limit).keys()
    )
    numbers.sort()
    numbers.truncate(limit)
  }

  @events.get_all(numbers)
}

// A gain is explained by the support that the statement got, and a loss by the support that it had
// until then.
pub fn History.explain(self, event: Event) -> List<Line> {
  as_of = match event.kind {
    :gained => event.change
    :lost => event.change - 1
  }

  line.explain(event.statement, statement => {
    var earlier = @lines.all().under(statement).through((statement, as_of)).reversed()
    earlier.next()?.value()
  })
}

// ## For the store's checks
// In each of these, `before` is a copy from the start of this change.

// What `grew_from` says, reading only the rows that changed.
pub fn History.only_grew(self, before: History) -> Bool {
  claim if @grew_from(before) { result }

  before.last_event <= @last_event
    and before.last_change <= @last_change
    and @events.all_changes(before.events, (number, was, _) => {
      was is none and before.last_event < number <= @last_event
    })
    and @lines.all_changes(before.lines, ((_, change), was, _) => {
      was is none and before.last_change < change <= @last_change
    })
}

// Returns whether `count` events were added, as one change and with no gaps, and each `is_true`.
// They have to be in strict order, with the losses first, so that none is told twice.
pub fn History.added_events(self, before: History, count: Int, is_true: fn(Event) -> Bool) -> Bool {
  if @last_event != before.last_event + count { return false }
  var previous: (Bool, Statement)? = none
  for number in before.last_event + 1..=@last_event {
    event = @events.get(number) else return false
    place = (event.kind is :gained, event.statement)
    if previous is some(earlier) and earlier >= place { return false }
    if not (event.change == @last_change == before.last_change + 1 and is_true(event)) {
      return false
    }

    previous = place
  }

  true
}

// Returns whether `count` lines were added, as one change, and each `is_true` of its statement.
pub fn History.added_lines(
  self,
  before: History,
  count: Int,
  is_true: fn(Statement, Line) -> Bool,
) -> Bool {
  if count > 0 and @last_change != before.last_change + 1 { return false }
  @lines.size() == before.lines.size() + count
    and @lines.all_changes(before.lines, ((statement, _), _, now) => {
      now is some(added) and is_true(statement, added)
    })
}
