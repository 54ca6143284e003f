// A small state for the scenes to start from.
import calls { Edit, ExportCall, Seen }
import time
import server/scenarios { TestClient, checkpoint, move_clock, wait }
import ../share/levels { Level }
import ../share/standing { Action, Standing }
import ./account { signed_in }
import ./alerts { Alert }
import ./boards { Board, Card, NoticeId }
import ./districts
import ./notices
import ./overview
import ./people { Assignment, invited }
import ./playbook { Definition }
import ./reports
import ./rosters { Roster }

// The titles of some of the typical duties.
pub const rainfall = "Send the daily rainfall report"
pub const desk = "Staff a night desk"
pub const camps = "Open the relief camps"
pub const schools = "Close schools and colleges"

// How the instructions for closing the camps begin.
pub const see_everyone_home = "See everyone safely home"

// A misspelling of `camps`, and what its wind-down reads while `camps` is required.
pub const typo = "Open the releif camps"
pub const clear_typo = "Clear “Open the releif camps”, but keep what “Open the relief camps” needs"

// `office` is the coordinator. Ann is posted to Idukki and Bo to Kollam, and the fields with those
// names are the districts' ids.
pub data Sample { office: TestClient, ann: TestClient, bo: TestClient, idukki: Text, kollam: Text }

// The four are "Start desk" at Yellow, "Start boats" and "Start pumps" at Orange, and "Start camps"
// at Red.
pub type Duties = four | typical

// Both districts are at Green, with nothing in place.
pub fn set_up(duties: Duties = :four) -> Sample {
  office = signed_in("admin")
  if duties is :typical {
    office.send(Server.playbook.add_typical())
  } else {
    // These are out of order, so that a list that isn't sorted by level shows it.
    for duty in [
      define(:red, "camps", 3), define(:yellow, "desk", 2), define(:orange, "boats", 6),
      define(:orange, "pumps", 4),
    ] {
      _ = office.send(Server.playbook.add(duty))
    }
  }

  office.send(Server.districts.add("Kollam\nIdukki"))
  [idukki, kollam] =
    office.send(Server.districts.list()).map(it => it.id) else panic("two were added")
  ann = invited("ann", district_id: idukki).0
  bo = invited("bo", district_id: kollam).0
  Sample { office, ann, bo, idukki, kollam }
}

// The same with the typical duties, for the tests of notices and mail. Idukki also has Cy, who is
// `signed_in("cy")`, and Di, who is only invited. It and Kollam have the rainfall report in place,
// and have had no notice. Wayanad has nobody. This returns at 14:00 IST on 2 March, which a page
// shows as 8:30, since its clock is in UTC.
pub fn set_up_monsoon() -> Sample {
  sample = set_up(:typical)
  sample.office.send(Server.districts.add("Wayanad"))
  _ = invited("cy", district_id: sample.idukki)
  sample.office.send(Server.people.invite("di", "di@example.com", Assignment {
    district_id: sample.idukki,
  }))

  for (officer, id) in [(sample.ann, sample.idukki), (sample.bo, sample.kollam)] {
    subject = officer.send(Server.boards.one(id)).cards[0].subject
    officer.send(Server.reports.make(Seen.of(subject), :put_in_place, none, ""))
  }

  wait(5s)  // for Di's invitation to go
  move_clock(at_ist("14:00") - Moment.epoch() - 1ms * checkpoint().at)
  sample
}

pub fn at_ist(clock: Str) -> Moment {
  time.parse("2027-03-02T{clock}:00+05:30") else panic("not a time")
}

pub fn wait_until(clock: Str) { wait(at_ist(clock) - Moment.epoch() - 1ms * checkpoint().at) }

pub fn define(level: Level, thing: Str, hours_allowed: Int) -> Definition {
  Definition {
    level,
    title: "Start {thing}",
    how: "How to start {thing}",
    hours_allowed,
    undo_title: "End {thing}",
    undo_how: "How to end {thing}",
  }
}

// A duty goes by its title, which may leave out "Start".
fn is_called(definition: Definition, thing: Str) -> Bool {
  definition.title == thing or definition.title == "Start {thing}"
}

pub fn Sample.duty(self, thing: Str) -> playbook.ListedDuty {
  duties = @office.send(Server.playbook.list()).duties
  duties.first_where(duty => is_called(duty.definition, thing)) else panic("no such duty")
}

pub fn Sample.edit_duty(self, thing: Str, change: fn(edit Definition)) {
  duty = @duty(thing)
  var wanted = copy duty.definition
  change(edit wanted)
  _ = @office.send(Server.playbook.update(duty.id, Edit.of(duty.definition, wanted)))
}

pub fn Sample.retire(self, thing: Str) {
  @office.send(Server.playbook.set_retired(Seen.of(@duty(thing)), true))
}

// Takes Idukki to Red with `typo` in place, and adds the duty that mends its title.
pub fn Sample.mend_typo(self) {
  @edit_duty(camps, it => { it.title = typo })
  @set_level(:red)
  @ann.send(@report(:put_in_place, typo))
  _ = @office.send(Server.playbook.add(Definition {
    ..@duty(typo).definition,
    title: camps,
    undo_title: "close the relief camps",
  }))

  wait(2s)  // for the mail to go
}

// Idukki's board.
pub fn Sample.board(self) -> Board { @office.send(Server.boards.one(@idukki)) }

// Idukki's roster.
pub fn Sample.roster(self) -> Roster { copy @office.send(Server.rosters.list())[0] }

// The duties that stand this way in Idukki, each by its title, without any "Start".
pub fn Sample.things(self, standing: Standing) -> List<Text> {
  cards = @board().cards.filter(card => card.standing == standing)
  cards.map(card => card.subject.definition.title.replace("Start ", ""))
}

// Every district's alert, in the order of their names.
pub fn Sample.alerts(self) -> List<Alert> {
  :state(summaries) = @office.send(Server.overview.home()) else panic("not the state")
  summaries.map(it => it.alert)
}

// Sets the level of the districts that are named in `of`.
pub fn Sample.set_level(self, level: Level, advisory: Str = "", of: [Text] = ["Idukki"]) {
  seen = @alerts().filter(it => of.has(it.name))
  expect seen.size == of.size
  @office.send(Server.alerts.set_level(Seen.of(seen), level, advisory))
}

pub fn Sample.card(self, thing: Str) -> Card {
  @board().cards.first_where(card => is_called(card.subject.definition, thing))
    else panic("no such card")
}

// The board's latest notice, unless that has been acknowledged.
pub fn waiting_notice(board: Board) -> NoticeId? {
  if board.hearing is :waiting(latest, _, _) { latest } else { none }
}

// The call that a screen which was drawn now would make about a duty in Idukki. It names the latest
// notice even where a form wouldn't, which leaves it to the server whether that's acknowledged.
pub fn Sample.report(self, action: Action, thing: Str, note: Str = "") -> ExportCall<()> {
  Server.reports.make(Seen.of(@card(thing).subject), action, waiting_notice(@board()), note)
}

// The same from a form that was opened before the latest notice, so it doesn't acknowledge.
pub fn Sample.report_alone(self, action: Action, thing: Str, note: Str = "") -> ExportCall<()> {
  Server.reports.make(Seen.of(@card(thing).subject), action, none, note)
}

// The acknowledgement that a district's board would send, if it were drawn now.
pub fn Sample.acknowledgement(self, district_id: Str) -> ExportCall<()> {
  latest =
    waiting_notice(@office.send(Server.boards.one(district_id))) else panic("it isn't waiting")
  Server.notices.acknowledge(Seen.of(latest))
}
