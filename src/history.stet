// A district's log.
import server/backend { User }
import ./access
import ./account
import ./rows
import ./state { State }

pub type Event = rows.Event

pub data Line { key id: Text, author: Text, at: Moment, event: Event, note: Text }

// `next` is what to pass as `before` for the following page, if there is one.
pub data LogPage { district: Text, lines: List<Line>, next: Text? }

const page_size = 50

// Gives the newest entries first.
export query page(user: User, db: State, district_id: Text, before: Text?) -> LogPage {
  opened = access.open_district(db, user, district_id)
  newest_first = db.log.all().under(opened.id).reversed()
  found = newest_first.page(before else "", page_size, (key, stored) => {
    rows.Entry { author_id, at, event, note } = opened.read(stored)
    Line { id: key.1, author: account.name_of(db, author_id), at, event, note }
  })

  LogPage { district: opened.district.name, lines: found.items, next: found.next }
}
