// MINE, which shows an agency what the portal holds from it.
import ./assertion { Revision, Status }
import ./queries { PageLimits }
import ./state { State }
import ./statement { Word }

// A status of none asks for all of them.
pub data Asked { agency: Word, status: Status?, after: Word? }

data Listed { id: Word, line: Text }
data Page { listed: List<Listed>, has_more: Bool }

pub fn answer(state: State, asked: Asked, limits: PageLimits) -> Text {
  page = find_page(state, asked, limits)
  lines = page.listed.map(one => "{one.line}\n").join("")
  if not page.has_more { return "{lines}OK done" }
  last = page.listed.last() else panic("a page has room for a line")
  "{lines}OK more {last.id}"
}

fn find_page(state: State, asked: Asked, limits: PageLimits) -> Page {
  // It has only the agency's own ids, in rising order.
  claim is_listing(state, asked, result.listed)

  // None is passed over, so the next page can begin after this one's last.
  claim every id: Word {
    if asked.covers(state, id) {
      has_id(result.listed, id) or (result.has_more and is_beyond(result.listed, id))
    }
  }

  // It says that there's more only if there is.
  claim if result.has_more {
    any id: Word { asked.covers(state, id) and is_beyond(result.listed, id) }
  }

  var rows = state.revisions.all().under(asked.agency)
  if asked.after is some(id) { rows = rows.after((asked.agency, id)) }

  var listed = List<Listed>(), bytes = 0
  for row in take rows {
    invariant every id: Word {
      if _rest.rows_left().has((asked.agency, id)) {
        is_beyond(listed, id)
      } else {
        not asked.covers(state, id) or has_id(listed, id)
      }
    }

    (_, id) = row.key()
    revision = row.value()
    status = status_of(state, asked.agency, revision)
    if asked.status is some(wanted) and status != wanted { continue }
    prove asked.covers(state, id) and is_beyond(listed, id)
    if listed.size == limits.items or bytes >= limits.bytes {
      return Page { listed, has_more: true }
    }

    line = written(state, status, id, revision)
    bytes += line.size + 1
    listed.push(Listed { id, line })
  }

  Page { listed, has_more: false }
}

fn status_of(state: State, agency: Word, revision: Revision) -> Status {
  claim every status: Status {
    (result == status) == has_status(state, agency, revision, status)
  }

  made = revision.assertion else return :retracted
  if not state.trust.counts(agency, made.statement) { return :disregarded }
  if state.all_stand(made.premises) { :live } else { :waiting }
}

fn written(state: State, status: Status, id: Word, revision: Revision) -> Text {
  var line = "{status.name.upper_ascii()} {id} {revision.version}"
  made = revision.assertion else return line
  line.add(" {made.statement}")
  if not made.premises.is_empty() { line.add(" BECAUSE {made.premises.join(" ")}") }
  if status is :waiting {
    missing = made.premises.filter(premise => not state.stands(premise))
    line.add(" MISSING {missing.join(" ")}")
  }

  line
}

// ## For the claims

spec fn Asked.covers(self, state: State, id: Word) -> Bool {
  state.revisions.row((@agency, id)) is some(revision)
    and (if @after is some(last) { last < id })
    and (if @status is some(wanted) { has_status(state, @agency, revision, wanted) })
}

spec fn has_status(state: State, agency: Word, revision: Revision, status: Status) -> Bool {
  made = revision.assertion else return status is :retracted
  counts = state.trust.accepts(agency, made.statement)
  match status {
    :retracted => false
    :disregarded => not counts
    :waiting => counts and any premise in made.premises { not state.holds(premise) }
    :live => counts and every premise in made.premises { state.holds(premise) }
  }
}

spec fn is_listing(state: State, asked: Asked, listed: [Listed]) -> Bool {
  every at, one in listed {
    asked.covers(state, one.id) and is_beyond(listed[..at], one.id)
  }
}

spec fn has_id(listed: [Listed], id: Word) -> Bool {
  any one in listed { one.id == id }
}

spec fn is_beyond(listed: [Listed], id: Word) -> Bool {
  every one in listed { one.id < id }
}
