// A district's log.
import server/backend { User }
import ./access
import ./rows
import ./rows { Entry }
import ./state { State }

pub type Event = rows.Event

pub data Line { key id: Text, author: Text, at: Moment, event: Event, note: Text }

// `next` is what to pass as `before` for the following page, if there is one.
pub data LogPage { district: Text, lines: List<Line>, next: Text? }

const page_size = 50

// Gives the newest entries first.
export query page(user: User, db: State, district_id: Text, before: Text?) -> LogPage {
  opened = access.open_district(db, user, district_id)
  newest_first = db.log.all().under(opened.id).reversed()
  found = newest_first.page(
    before else "",
    page_size,
    (key, stored) => line_of(db, key.1, opened.read(stored)),
  )

  LogPage { district: opened.district.name, lines: found.items, next: found.next }
}

fn line_of(db: State, id: Str, entry: Entry) -> Line {
  // A signed entry reads the same whatever else has been saved since.
  claim if entry.signature is some(author) {
    result == Line { id, author, at: entry.at, event: entry.event, note: entry.note }
  }

  Entry { author_id, at, event, note, signature } = entry
  Line { id, author: db.author(author_id, signature), at, event, note }
}
