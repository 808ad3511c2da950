// How much the portal may hold, so that there's always room to retract it. weight.stet estimates
// how much room that takes.
import runtime
import ./assertion { Key, Revision }
import ./state { State }
import ./statement { Word }
import ./weight

// This is about a million short statements, which take some 20 seconds to withdraw at once.
const max_standing_weight = 3 << 30

pub data Quotas {
  ids_per_agency: Size = 1_000_000,
  standing_weight: Int = max_standing_weight,

  // The bytes that the data could grow by, as of the start of this change. None is unlimited.
  spare_memory: Int? = none,
}

// One retraction may withdraw everything that stands, and it mustn't run out of memory. So a fifth
// of the memory is kept free for that, and all that stands has to weigh no more.
pub fn Quotas.for_memory(limit: Int?) -> Quotas {
  bytes = limit else return Quotas {}
  Quotas { standing_weight: min(bytes / 5, max_standing_weight) }
}

// Returns these quotas with the memory that's spare now. The library may stop any work once the
// data has grown past 70% of the limit.
pub fn Quotas.as_of_now(self) -> Quotas {
  limit = runtime.read(:memory_limit) else return self
  used = runtime.read(:memory_long_lived) else panic("a runtime with a limit counts against it")
  Quotas { ..self, spare_memory: limit / 10 * 7 - used }
}

// Returns the bytes that have to stay free for any retraction to fit.
pub fn Quotas.reserve(self, state: State) -> Int { @standing_weight + weight.of_moves(state) }

fn Quotas.has_reserve_for(self, state: State) -> Bool {
  @reserve(state) <= (@spare_memory else return true)
}

// Assertions stop this far short of the reserve, which leaves room to note the retractions that
// arrive before their assertions. What stands gets a fifth of the memory, so it's a twentieth.
pub fn Quotas.margin(self) -> Int { @standing_weight / 4 }

fn Quotas.has_margin_for(self, state: State) -> Bool {
  @reserve(state) + @margin() <= (@spare_memory else return true)
}

// A retraction or a smaller limit may have left too much standing. A change that adds no more
// weight is still allowed then.
pub fn Quotas.max_weight_after(self, before: State) -> Int {
  max(@standing_weight, before.standing_weight)
}

// ## An assertion or a retraction
// revise.submit asks these three in turn: before the write is worked out, meanwhile, and afterward.
// None of them refuses the retraction of an id that's listed.

// A new or forgotten id needs room of its own. An assertion also needs the margin to be there
// already, even a correction that would free some of it.
pub fn Quotas.has_room_to_begin(self, state: State, key: Key, revision: Revision) -> Bool {
  (state.revisions.has(key) or @has_room_for_an_id(state, key.0))
    and @has_room_to_keep(state, revision)
}

// Returns the most that may stand meanwhile, or none if there's no limit.
pub fn Quotas.max_weight_for(self, before: State, revision: Revision) -> Int? {
  if revision.assertion is none { none } else { @max_weight_after(before) }
}

// One assertion may have made very many conclusions stand, and so used up the margin.
pub fn Quotas.has_room_to_keep(self, state: State, revision: Revision) -> Bool {
  revision.assertion is none or @has_margin_for(state)
}

fn Quotas.has_room_for_an_id(self, state: State, agency: Word) -> Bool {
  state.revisions.count_under(agency) < @ids_per_agency and @has_reserve_for(state)
}

// ## A start that adds rules or trust

// The margin only has to be left if the change has made the reserve larger.
pub fn Quotas.has_room_to_keep_rules(self, before: State, after: State) -> Bool {
  @reserve(after) <= @reserve(before) or @has_margin_for(after)
}
