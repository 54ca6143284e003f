// What each person sees first. For a coordinator, that's the whole state.
import fields
import server/backend { Now, User }
import ../share/standing { is_shelved, Standing }
import ./access
import ./alerts { Alert }
import ./boards
import ./boards { Board }
import ./roles { Role }
import ./state { State }

pub type Home = state(List<Summary>) | district(Board) | unposted

// One duty's square in a district's row.
pub data Mark { title: Text, standing: Standing }

// `minutes_waited` is none unless the district has a notice to acknowledge.
pub data Summary {
  alert: Alert,
  marks: List<Mark>,
  in_place: Int,
  missing: Int,
  overdue: Int,
  needless: Int,
  to_check: Int,
  held_up: Int,
  minutes_waited: Int?,
  is_mail_stuck: Bool,
}

pub Summary is fields.Fields

fn Summary.new(db: State, board: Board, now: Moment) -> Summary {
  cards = board.cards.filter(card => not is_shelved(card.standing, card.is_retired))
  Summary {
    alert: board.alert,
    marks: cards.map(card => Mark {
      title: card.subject.definition.title,
      standing: card.standing,
    }),
    in_place: cards.count(card => card.standing is :in_place),
    missing: cards.count(card => card.standing is :missing),
    overdue: cards.count(card => card.is_overdue),
    needless: cards.count(card => card.standing is :needless),
    to_check: cards.count(card => card.standing is :to_check),
    held_up: cards.count(card => card.holdup is not none),
    minutes_waited: if board.hearing is :waiting(_, since, _) {
      (now - since).ms() / 1m.ms()
    } else {
      none
    },
    is_mail_stuck: board.hearing is :waiting(_, _, _)
      and db.unsent.all()
        .under(board.alert.district_id)
        .values()
        .any(mail => mail.is_refused or now - mail.since >= 5m),
  }
}

export query home(user: User, now: Now, db: State) -> Home {
  // An officer starts at their own district's board, and is shown nothing else.
  claim if user.role < Role.coordinator.rank {
    if db.postings.get(user.id) is some(id) {
      succeeds == db.districts.has(id)
        and if succeeds {
          result is :district(board) and board.shows(db, id, now) and not board.may_manage
        }
    } else {
      succeeds and result is :unposted
    }
  }

  visible = boards.visible_to(db, user, now)
  if access.is_coordinator(user) { return :state(visible.map(board => Summary(db, board, now))) }
  if visible.first() is some(board) { :district(board) } else { :unposted }
}
