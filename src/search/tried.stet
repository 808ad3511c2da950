// Remembers rules whose conclusions have all been found, so that they needn't be matched again. It
// may forget any of them.
import ../rule { Rule }
import ../weight

// They're grouped by how many premises they have. A search tries many short rules on its way
// through one longer one, and those mustn't crowd the longer ones out.
pub type Tried { by_length: Map<Int, Set<Rule>> = Map() }

pub fn Tried.new() -> Tried { Tried {} }

pub fn Tried.has(self, asked: Rule) -> Bool {
  @by_length.get(asked.premises.size) is some(group) and group.has(asked)
}

// `finished` is what's left of the rule `whole`. A group that has used its share of `max_weight` is
// emptied first.
pub fn Tried.add(edit self, take finished: Rule, whole: Rule, max_weight: Int) {
  claim every other: Rule {
    if @has(other) { (old self).has(other) or other == old finished }
  }

  // A rule's remainders fill a group for each of its premises, and none weighs more than the rule.
  weight_per_group = max_weight / whole.premises.size
  max_per_group = weight_per_group / weight.max_of_premises(whole)

  edit group = @by_length.get_or_insert(finished.premises.size, Set())
  if group.size >= max_per_group { group = Set() }
  group.add(finished)
}
