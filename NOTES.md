# Notes

## Open questions about the spec
- **Who may see what?** The spec has agencies share their facts, and has explanations name other
  agencies' sources. So every peer that signs in may read every statement, and may assert any. If
  some statements are confidential, the owner has to say what an explanation may show of them.
- **Does a statement that rests on several others need all of them?** We say yes. To say that any
  one will do, an agency makes an assertion for each.
- **What makes a retraction "later"?** Arrival can't, and agencies' clocks needn't agree. So an
  agency gives each of its assertions an id, and numbers the versions of it.
- **How long is the history kept?** For good, since a peer may collect at any time. Nothing erases
  a household from it.

## Rules that must always hold
1. A conclusion stands exactly as long as some chain of support reaches a current original fact.
2. Statements that only echo each other in a circle are withdrawn together.
3. A delayed assertion never undoes its own later retraction.
4. Nobody but the agency that made an assertion can correct or retract it.
5. A peer that collects is told of each gain and loss once, in order, and of nothing that didn't
   happen.
6. Every explanation leads back to original sources, and was true when the gain or loss happened.
7. Whatever the portal has confirmed survives a crash, with all that follows from it.
