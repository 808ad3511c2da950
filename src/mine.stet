// MINE, which shows an agency what the portal holds from it.
import ./assertion { Key, Revision, Status }
import ./queries { PageLimits }
import ./state { State }
import ./statement { Word }

// A status of none asks for all of them.
pub data Asked { agency: Word, status: Status?, after: Word? }

data Listed { id: Word, line: Text }
data Page { listed: List<Listed>, has_more: Bool }

pub fn answer(state: State, asked: Asked, limits: PageLimits) -> Text {
  page = find_page(state, asked, limits)
  lines = page.listed.map(one => "{one.line}\n").join("")
  if not page.has_more { return "{lines}OK done" }
  last = page.listed.last() else panic("a page has room for a line")
  "{lines}OK more {last.id}"
}

fn find_page(state: State, asked: Asked, limits: PageLimits) -> Page {
  var rows = state.revisions.all().under(asked.agency)
  if asked.after is some(id) { rows = rows.after((asked.agency, id)) }

  var listed = List<Listed>(), bytes = 0
  for row in take rows {
    (_, id) = row.key()
    revision = row.value()
    status = status_of(state, asked.agency, revision)
    if asked.status is some(wanted) and status != wanted { continue }
    if listed.size == limits.items or bytes >= limits.bytes {
      return Page { listed, has_more: true }
    }

    line = written(state, status, id, revision)
    bytes += line.size + 1
    listed.push(Listed { id, line })
  }

  Page { listed, has_more: false }
}

fn status_of(state: State, agency: Word, revision: Revision) -> Status {
  made = revision.assertion else return :retracted
  if not state.trust.counts(agency, made.statement) { return :disregarded }
  if state.all_stand(made.premises) { :live } else { :waiting }
}

fn written(state: State, status: Status, id: Word, revision: Revision) -> Text {
  var line = "{status.name.upper_ascii()} {id} {revision.version}"
  made = revision.assertion else return line
  line.add(" {made.statement}")
  if not made.premises.is_empty() { line.add(" BECAUSE {made.premises.join(" ")}") }
  if status is :waiting {
    missing = made.premises.filter(premise => not state.stands(premise))
    line.add(" MISSING {missing.join(" ")}")
  }

  line
}
