// Remembers rules whose conclusions have all been found, so that they needn't be matched again. It
// may forget any of them.
import ../rule { Rule }

// They're grouped by how many premises they have. A search tries many short rules on its way
// through one longer one, and those mustn't crowd the longer ones out.
pub type Tried { by_length: Map<Int, Set<Rule>> = Map() }

pub fn Tried.new() -> Tried { Tried {} }

pub fn Tried.has(self, asked: Rule) -> Bool {
  @by_length.get(asked.premises.size) is some(group) and group.has(asked)
}

pub fn Tried.add(edit self, take finished: Rule, max_per_group: Int) {
  claim every other: Rule {
    if @has(other) { (old self).has(other) or other == old finished }
  }

  edit group = @by_length.get_or_insert(finished.premises.size, Set())
  if group.size >= max_per_group { group = Set() }
  group.add(finished)
}
