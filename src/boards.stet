// A district's board, which compares what's in place with what its level requires.
import json { Json }
import server/backend { Now, User }
import ../share/standing { Action, Standing }
import ./access
import ./access { Opened }
import ./alerts { Alert }
import ./roles { Role }
import ./rows { Definition, Report, Revision, Slot }
import ./state { State }
import ./wind_downs
import ./wind_downs { Need }

// All that a report about a duty depends on. The level is left out, since work that was done while
// it changed has still been done.
pub data Subject { district_id: Text, duty_id: Text, definition: Definition, revision: Revision }

pub spec fn Subject.is_current(self, db: State) -> Bool {
  db.duties.row(@duty_id)?.definition == @definition
    and @revision == (db.tallies.row((@district_id, @duty_id))?.revision else 0)
}

pub data SignedNote { author: Text, at: Moment, note: Text }

// One duty in one district. `opened_at` is when its task appeared, if it has one. `clearing_title`
// takes the place of its wind-down's own title, while that would undo a required duty.
pub data Card {
  subject: Subject,
  standing: Standing,
  clearing_title: Text?,
  is_retired: Bool,
  opened_at: Moment?,
  due_at: Moment?,
  is_overdue: Bool,
  placed: SignedNote?,
  reopened: SignedNote?,
  holdup: SignedNote?,
  actions: List<Action>,
}

// A page that's still open from an earlier build knows the field by this name.
pub Card is Json { clearing_title as "clearing" }

// Which notice an acknowledgement is for.
pub data NoticeId { district_id: Text, number: Int }

pub fn NoticeId.latest(db: State, district_id: Str) -> NoticeId {
  NoticeId { district_id, number: db.notice_count(district_id) }
}

// Whether a district has acknowledged its latest notice. `required_again` has the duties' titles.
pub type Hearing =
  | no_notice
  | waiting(latest: NoticeId, since: Moment, required_again: List<Text>)
  | acknowledged(author: Text, at: Moment)

// `report_acknowledges` is the notice that a report by the caller would also acknowledge, if any.
pub data Board {
  alert: Alert,
  hearing: Hearing,
  report_acknowledges: NoticeId?,
  cards: List<Card>,
  may_manage: Bool,
}

// Every duty has a card, so any work can be reported, and no card is wrong.
pub spec fn Board.shows(self, db: State, district_id: Text, now: Moment) -> Bool {
  leaves_none_out = every duty_id: Text {
    if db.duties.has(duty_id) {
      any card in @cards { card.subject.duty_id == duty_id }
    }
  }

  leaves_none_out
    and @alert.district_id == district_id
    and @hearing.is_true(db, district_id)
    and @offers_to_acknowledge()
    and db.districts.row(district_id)?.level == @alert.level
    and every card in @cards {
      card.is_true(db, district_id, now) and (@may_manage or card.offers_next_step())
    }
}

// An officer's report acknowledges the notice that's shown, unless something is required again.
spec fn Board.offers_to_acknowledge(self) -> Bool {
  if not @may_manage and @hearing is :waiting(latest, _, titles) and titles.is_empty() {
    @report_acknowledges == latest
  } else {
    @report_acknowledges is none
  }
}

spec fn Hearing.is_true(self, db: State, district_id: Text) -> Bool {
  notice = db.notices.row(district_id) else return self is :no_notice
  match notice.answer {
    :waiting(wait) => self is :waiting(latest, since, titles)
      and latest.district_id == district_id
      and latest.number == notice.number
      and since == wait.since
      and titles.size == wait.required_again.size
    :acknowledged(heard) =>
      self is :acknowledged(author, at) and author == heard.author and at == heard.at
  }
}

pub spec fn Card.is_true(self, db: State, district_id: Text, now: Moment) -> Bool {
  slot: Slot = (district_id, @subject.duty_id)
  (is_required, is_in_place) = (db.requires(slot), db.measures.has(slot))
  duty = db.duties.row(slot.1) else return false
  has_true_deadline = if @standing is :missing and @opened_at is some(opened_at) {
    @due_at == opened_at + 1h * duty.definition.hours_allowed
  } else {
    @due_at is none
  }

  has_safe_wind_down = if is_required {
    @clearing_title is none
  } else {
    wind_downs.is_safe_title(
      db,
      district_id,
      duty.definition,
      @clearing_title else duty.definition.undo_title,
    )
  }

  @subject.district_id == district_id
    and @subject.is_current(db)
    and @is_retired == duty.is_retired
    and (@standing is :missing) == (is_required and not is_in_place)
    and (@standing is :needless) == (is_in_place and not is_required)
    and (@standing is :in_place) == (is_in_place and is_required)
    and (@standing is :to_check)
      == (db.reopenings.has(slot) and not is_in_place and not is_required)
    and (@reopened is not none) == db.reopenings.has(slot)
    and @opened_at == db.tasks.row(slot)?.opened_at
    and has_true_deadline
    and has_safe_wind_down
    and @is_overdue == (@due_at is some(due_at) and due_at < now)
    and not (is_required and (@actions.has(:stand_down) or @actions.has(:not_running)))
}

spec fn Card.offers_next_step(self) -> Bool {
  match @standing {
    :missing | :not_required => @actions.has(:put_in_place)
    :to_check => @actions.has(:put_in_place) and @actions.has(:not_running)
    :needless => @actions.has(:stand_down)
    :in_place => true
  }
}

// On any state that can be saved, an officer's board has each open task, with the way to do it.
pub proof fn open_task_reaches_officer(db: State, board: Board, slot: Slot, now: Moment) {
  require db.has_task_if_due(slot) and board.shows(db, slot.0, now) and not board.may_manage
  claim db.tasks.has(slot) == any card in board.cards {
    card.subject.duty_id == slot.1
      and card.standing.is_task
      and card.opened_at is not none
      and card.actions.has(if db.measures.has(slot) { :stand_down } else { :put_in_place })
  }
}

export query one(user: User, now: Now, db: State, district_id: Text) -> Board {
  claim succeeds
    == (db.districts.has(district_id)
      and (user.role >= Role.coordinator.rank or db.postings.get(user.id) == district_id))
  claim if succeeds {
    result.shows(db, district_id, now) and result.may_manage == (user.role >= Role.coordinator.rank)
  }

  board_of(db, access.open_district(db, user, district_id), now)
}

pub fn visible_to(db: State, user: User, now: Moment) -> List<Board> {
  claim if user.role < Role.coordinator.rank {
    if db.postings.get(user.id) is some(id) {
      succeeds == db.districts.has(id)
        and if succeeds {
          result.size == 1 and result[0].shows(db, id, now) and not result[0].may_manage
        }
    } else {
      succeeds and result.is_empty()
    }
  }

  access.district_ids(db, user).map(id => board_of(db, access.open_district(db, user, id), now))
}

// The cards go from the lowest level up, and then come the retired duties.
fn board_of(db: State, opened: Opened, now: Moment) -> Board {
  claim succeeds
  claim if succeeds and db.districts.row(opened.id)?.level == opened.district.level {
    result.shows(db, opened.id, now)
  }

  claim if succeeds { result.may_manage == opened.may_manage() }

  needs = wind_downs.needs_of(db, opened.id)
  var cards = db.duties.all().keys().map(duty_id => card_of(db, opened, duty_id, needs, now))
  cards.sort_by(card => (card.is_retired, Int(card.subject.definition.level)))
  Board {
    alert: Alert(opened.id, opened.district),
    hearing: hearing_of(db, opened.id),
    report_acknowledges: report_acknowledges(db, opened),
    cards,
    may_manage: opened.may_manage(),
  }
}

fn hearing_of(db: State, district_id: Str) -> Hearing {
  claim result.is_true(db, district_id)

  notice = db.notices.get(district_id) else return :no_notice
  match notice.answer {
    :waiting(wait) => :waiting(
      latest: NoticeId.latest(db, district_id),
      since: wait.since,
      required_again: db.titles_required_again(district_id),
    )
    :acknowledged(heard) => :acknowledged(author: heard.author, at: heard.at)
  }
}

// The notice that the caller's report would acknowledge. While anything is required again there's
// none, and it takes the button, so that the warning isn't missed.
pub fn report_acknowledges(db: State, opened: Opened) -> NoticeId? {
  wait = try db.wait(opened.id)
  if not opened.may_acknowledge() or not wait.required_again.is_empty() { return none }
  NoticeId.latest(db, opened.id)
}

pub fn subject_of(db: State, slot: Slot) -> Subject {
  Subject {
    district_id: slot.0,
    duty_id: slot.1,
    definition: db.duty(slot.1).definition,
    revision: db.tally(slot).revision,
  }
}

fn card_of(db: State, opened: Opened, duty_id: Str, needs: [Need], now: Moment) -> Card {
  proved require wind_downs.are_needs_of(needs, db, opened.id)
  claim succeeds == db.duties.has(duty_id)
  claim if succeeds {
    result.subject.duty_id == duty_id
      and result.is_true(db, opened.id, now)
      and (opened.may_manage() or result.offers_next_step())
  }

  slot: Slot = (opened.id, duty_id)
  (duty, standing) = (db.duty(duty_id), db.standing(slot))
  measure = db.measures.get(slot).map(stored => opened.read(stored))
  task = db.tasks.get(slot)
  (opened_at, holdup) = (task?.opened_at, task?.holdup)
  due_at = if standing is :missing {
    task.map(open => open.deadline(duty.definition))
  } else {
    none
  }

  Card {
    subject: subject_of(db, slot),
    standing,
    clearing_title: if standing.is_required {
      none
    } else {
      wind_downs.clearing_title(duty.definition, needs)
    },
    is_retired: duty.is_retired,
    opened_at,
    due_at,
    is_overdue: due_at is some(deadline) and now > deadline,
    placed: measure.map(report => sign(db, report)),
    reopened: db.reopenings.get(slot).map(stored => sign(db, opened.read(stored))),
    holdup: holdup.map(stored => sign(db, opened.read(stored))),
    actions: Action.all.filter(action => opened.refusal(action, standing) is none),
  }
}

fn sign(db: State, report: Report) -> SignedNote {
  SignedNote {
    author: db.author(report.author_id, report.signature),
    at: report.at,
    note: report.note,
  }
}
