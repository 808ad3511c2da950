// How much the portal may hold, so that there's always room to retract it.
import runtime
import ./state { State }

// This is about a million short statements, which take some 20 seconds to withdraw at once.
const max_standing_weight = 3 << 30

pub data Quotas {
  ids_per_agency: Size = 1_000_000,
  standing_weight: Int = max_standing_weight,

  // The bytes that the data could grow by, as of the start of this change. None is unlimited.
  spare_memory: Int? = none,
}

// One retraction may withdraw everything that stands, and it mustn't run out of memory. So a fifth
// of the memory is kept free for that, and all that stands has to weigh no more.
pub fn Quotas.for_memory(limit: Int?) -> Quotas {
  bytes = limit else return Quotas {}
  Quotas { standing_weight: min(bytes / 5, max_standing_weight) }
}

// Returns these quotas with the memory that's spare now. The library may stop any work once the
// data has grown past 70% of the limit.
pub fn Quotas.as_of_now(self) -> Quotas {
  limit = runtime.read(:memory_limit) else return self
  used = runtime.read(:memory_long_lived) else panic("a runtime with a limit counts against it")
  Quotas { ..self, spare_memory: limit / 10 * 7 - used }
}

// Returns the bytes that have to stay free for any retraction to fit. One may move statements to
// other assertions or rules, whose lines weigh far more. Saving a new line takes about twice its
// weight.
pub fn Quotas.reserve(self, state: State) -> Int {
  @standing_weight + 2 * (state.premise_weight() + state.max_derived_premise_weight())
}

pub fn Quotas.has_reserve_for(self, state: State) -> Bool {
  @reserve(state) <= (@spare_memory else return true)
}

// Assertions stop this far short of the reserve, which leaves room to note the retractions that
// arrive before their assertions. It's a twentieth of the memory.
pub fn Quotas.margin(self) -> Int { @standing_weight / 4 }

pub fn Quotas.has_margin_for(self, state: State) -> Bool {
  @reserve(state) + @margin() <= (@spare_memory else return true)
}

// A retraction or a smaller limit may have left too much standing. A change that adds no more
// weight is still allowed then.
pub fn Quotas.max_weight_after(self, before: State) -> Int {
  max(@standing_weight, before.standing_weight)
}
