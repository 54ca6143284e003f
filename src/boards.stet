// A district's board, which compares what's in place with what its level requires.
import server/backend { Now, User }
import ../share/standing { Action, Standing }
import ./access
import ./access { Opened }
import ./account
import ./alerts { Alert }
import ./rows { Definition, Report }
import ./state { State }

// All that a report about a duty depends on. The level is left out, since work that was done while
// it changed has still been done.
pub data Subject { district_id: Text, duty_id: Text, definition: Definition, placed_at: Moment? }

pub data SignedNote { author: Text, at: Moment, note: Text }

// One duty in one district. `opened_at` is when its task appeared, if it has one.
pub data Card {
  subject: Subject,
  standing: Standing,
  is_retired: Bool,
  opened_at: Moment?,
  due_at: Moment?,
  is_overdue: Bool,
  placed: SignedNote?,
  holdup: SignedNote?,
  actions: List<Action>,
}

pub data Board { alert: Alert, officers: List<Text>, cards: List<Card>, may_manage: Bool }

export query one(user: User, now: Now, db: State, district_id: Text) -> Board {
  board_of(db, access.open_district(db, user, district_id), now)
}

pub fn visible_to(db: State, user: User, now: Moment) -> List<Board> {
  access.district_ids(db, user).map(id => board_of(db, access.open_district(db, user, id), now))
}

// The cards go from the lowest level up. A retired duty has one at the end, while it's in place.
fn board_of(db: State, opened: Opened, now: Moment) -> Board {
  var cards = db.duties.all().keys().map(duty_id => card_of(db, opened, duty_id, now))
  cards.retain(card => not card.is_retired or card.standing is :needless)
  cards.sort_by(card => (card.is_retired, Int(card.subject.definition.level)))
  Board {
    alert: Alert(opened.id, opened.district),
    officers: db.officers_of(opened.id).map(id => account.name_of(db, id)).sorted(),
    cards,
    may_manage: opened.may_manage(),
  }
}

pub fn card_of(db: State, opened: Opened, duty_id: Str, now: Moment) -> Card {
  slot: rows.Slot = (opened.id, duty_id)
  (duty, standing) = (db.duty(duty_id), db.standing(slot))
  measure = db.measures.get(slot).map(stored => opened.read(stored))
  task = db.tasks.get(slot)
  (opened_at, holdup) = (task?.opened_at, task?.holdup)
  due_at = if standing is :missing {
    opened_at.map(at => at + 1h * duty.definition.hours_allowed)
  } else {
    none
  }

  Card {
    subject: Subject {
      district_id: opened.id,
      duty_id,
      definition: duty.definition,
      placed_at: measure?.at,
    },
    standing,
    is_retired: duty.is_retired,
    opened_at,
    due_at,
    is_overdue: due_at is some(deadline) and now > deadline,
    placed: measure.map(report => sign(db, report)),
    holdup: holdup.map(stored => sign(db, opened.read(stored))),
    actions: Action.all.filter(action => opened.refusal(action, standing) is none),
  }
}

fn sign(db: State, report: Report) -> SignedNote {
  SignedNote { author: account.name_of(db, report.author_id), at: report.at, note: report.note }
}
