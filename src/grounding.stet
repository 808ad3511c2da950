// Decides which statements are grounded: those from which a chain of support leads all the way down
// to steps that need nothing.
import ./statement { Statement }

// A way to reach a statement, once all of its needs have been reached.
pub data Step { statement: Statement, needs: List<Statement> }

// A chain lists steps by their positions.
pub spec fn reaches(steps: [Step], chain: [Size], statement: Statement) -> Bool {
  any at in chain { at < steps.size and steps[at].statement == statement }
}

// Each step in a chain needs only what the steps before it have reached.
pub spec fn is_chain(steps: [Step], chain: [Size]) -> Bool {
  every link in 0..chain.size {
    chain[link] < steps.size
      and every need in steps[chain[link]].needs { reaches(steps, chain[..link], need) }
  }
}

// No step could take the chain to a new statement.
pub spec fn is_complete(steps: [Step], chain: [Size]) -> Bool {
  every step in steps {
    reaches(steps, chain, step.statement)
      or any need in step.needs { not reaches(steps, chain, need) }
  }
}

pub spec fn has_no_repeats(steps: [Step], chain: [Size]) -> Bool {
  every link in 0..chain.size {
    chain[link] < steps.size and not reaches(steps, chain[..link], steps[chain[link]].statement)
  }
}

// Returns a chain with one step for each grounded statement.
pub fn ground(steps: [Step]) -> List<Size> {
  claim is_chain(steps, result)
  claim is_complete(steps, result)
  claim has_no_repeats(steps, result)

  var chain = List<Size>(), reached = Set<Statement>()
  var to_try = List<Size>.filled_by(steps.size, at => steps.size - 1 - at)

  // A step that can't be taken yet waits for one of its needs, and is tried again after that.
  var waiting = Map<Statement, List<Size>>()
  while to_try.pop() is some(at) {
    invariant is_chain(steps, chain)
    invariant has_no_repeats(steps, chain)
    invariant every statement: Statement {
      reached.has(statement) == reaches(steps, chain, statement)
    }

    invariant every other in 0..steps.size {
      reached.has(steps[other].statement) or to_try.has(other) or any need in steps[other].needs {
        not reached.has(need) and waiting.get(need) is some(waiters) and waiters.has(other)
      }
    }

    step = steps[at]
    if reached.has(step.statement) { continue }
    if step.needs.first_where(need => not reached.has(need)) is some(missing) {
      waiting.get_or_insert(missing, []).push(at)
      continue
    }

    chain.push(at)
    reached.add(step.statement)
    if waiting.get(step.statement) is some(waiters) { to_try.extend(waiters) }
  }

  chain
}

// **Nothing is missed.** Whatever any chain reaches, `ground` reaches.
pub proof fn finds_every_chain(steps: [Step], other: [Size], statement: Statement) {
  require is_chain(steps, other), reaches(steps, other, statement)
  claim if ground(steps) returns chain { reaches(steps, chain, statement) }

  if ground(steps) returns chain { complete_covers(steps, chain, other) }
}

// **An echo is no support.** If each step to a member of a circle needs another member, then
// `ground` reaches none of them.
pub proof fn drops_every_circle(steps: [Step], circle: [Statement]) {
  require only_echoes(steps, circle)
  claim if ground(steps) returns chain {
    every member in circle { not reaches(steps, chain, member) }
  }

  if ground(steps) returns chain { chain_avoids(steps, chain, circle) }
}

spec fn only_echoes(steps: [Step], circle: [Statement]) -> Bool {
  every step in steps {
    if circle.has(step.statement) {
      any need in step.needs { circle.has(need) }
    }
  }
}

proof fn complete_covers(steps: [Step], complete: [Size], chain: [Size]) {
  require is_complete(steps, complete), is_chain(steps, chain)
  claim every at in chain { reaches(steps, complete, steps[at].statement) }

  if chain.size > 0 { complete_covers(steps, complete, chain[..chain.size - 1]) }
}

proof fn chain_avoids(steps: [Step], chain: [Size], circle: [Statement]) {
  require is_chain(steps, chain), only_echoes(steps, circle)
  claim every at in chain { not circle.has(steps[at].statement) }

  if chain.size > 0 { chain_avoids(steps, chain[..chain.size - 1], circle) }
}
