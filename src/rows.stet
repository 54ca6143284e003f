// The rows that the server saves. A form shows the message that follows each `where`.
import unicode
import server/private_rows { Private }
import server/store
import ../share/levels { Level }
import ../share/standing { Action }

pub type UserName = Text
  where not it.is_blank() and it.char_count() <= 100, "Enter a name of up to 100 characters."

pub type DistrictName = Text
  where not it.is_blank() and it.char_count() <= 40, "Enter a name of up to 40 characters."

pub type Title = Text
  where not it.is_blank() and it.char_count() <= 120, "Say what to do, in up to 120 characters."

pub type Note = Text where it.char_count() <= 500, "Keep it to 500 characters."
pub type Hours = Int where 1 <= it <= 720, "Allow from 1 to 720 hours."

// Goes up with each change. A decision sends back the one that it saw, so one that arrives late is
// refused even if things have come back to how they were.
pub type Revision = Int

// `since` is when it came to its level, and `advisory` is what the coordinator said about that.
pub data District {
  name: DistrictName,
  level: Level = :green,
  since: Moment,
  advisory: Note = "",
  revision: Revision = 0,
}

pub data DistrictIndexes { name: store.Index<Text> }

pub DistrictIndexes is store.Indexes<Text, District> {
  fn add_keys(edit self, _id: Text, district: District) {
    @name.add_unique(unicode.name_key(district.name))
  }
}

// What the coordinator writes about a duty. `title` and `how` make the task to step up, and
// `undo_title` and `undo_how` make the task to wind down.
pub data Definition {
  level: Level,
  title: Title,
  how: Note = "",
  hours_allowed: Hours = 6,
  undo_title: Title,
  undo_how: Note = "",
}

// These say which measure it is, and the rest only says when and how.
pub fn Definition.titles(self) -> (Title, Title) { (@title, @undo_title) }

pub data Duty { definition: Definition, is_retired: Bool = false, revision: Revision = 0 }

pub fn Duty.is_required_at(self, level: Level) -> Bool {
  not @is_retired and level.includes(@definition.level)
}

// A district's id and a duty's.
pub type Slot = (Text, Text)

// The name that an author had at the time. It's none in rows that an early build saved.
pub type Signature = Text?

// Something that has been said of a duty, such as that it's in place, or why it was reopened.
pub data Report { author_id: Text, at: Moment, note: Note, signature: Signature = none }

// Counts the reports about a duty in a district. It outlasts the measure and the task.
// `day` is that of the last report, counted from 1970 in UTC, and `that_day` is how many it had.
pub data Tally { revision: Revision = 0, day: Int = 0, that_day: Int = 0 }

// The log is kept for good, in memory. So once a duty has had this many reports in a district in
// one day, it takes only those that do its task, reopen it or answer a check. That's twice what an
// hourly hold-up would need.
pub const daily_reports = 50

pub fn Tally.with_report(self, at: Moment) -> Tally {
  // The rules and the code both call this, so only this claim would notice a mistake in it.
  claim result.day == at.ms() / 86_400_000
    and result.that_day == 1 + if result.day == @day { @that_day } else { 0 }
    and result.revision == @revision + 1

  day = at.ms() / 24h.ms()
  Tally { revision: @revision + 1, day, that_day: if day == @day { @that_day + 1 } else { 1 } }
}

// A duty that's waiting to be put in place or wound down. `State.standing` says which.
pub data Task { opened_at: Moment, holdup: Private<Report>? = none }

// When a task to put `duty` in place has to be done by. A task to wind it down has no deadline.
pub fn Task.deadline(self, duty: Definition) -> Moment { @opened_at + 1h * duty.hours_allowed }

// A duty goes by the title that it had then.
pub type Event =
  | level_set(was: Level, now: Level)
  | reported(action: Action, duty: Text)
  | acknowledged

pub data Entry {
  author_id: Text,
  at: Moment,
  event: Event,
  note: Note,
  signature: Signature = none,
}

// A district's latest notice. `number` counts them, from 1.
pub data Notice { number: Int, answer: Answer }

pub type Answer = waiting(Wait) | acknowledged(Acknowledgement)

// `author` is the name that the officer had at the time.
pub data Acknowledgement { author: Text, at: Moment }

// This lasts from the first notice that a district hasn't acknowledged. `required_again` has the
// ids of the duties whose wind-down has been called off meanwhile.
pub data Wait { since: Moment, required_again: List<Text> = [], chase: Chase = :not_due }

// Whether the coordinators are to be mailed about a wait, and when. `made` lasts until a rise.
pub type Chase = not_due | due(Moment) | made

pub data NoticeIndexes { chase: store.Due }

pub NoticeIndexes is store.Indexes<Text, Notice> {
  fn add_keys(edit self, _id: Text, notice: Notice) {
    if notice.answer is :waiting(wait) and wait.chase is :due(at) { @chase.add(at) }
  }
}

// An officer's mail that hasn't gone yet. `since` is the time of the first notice that it's for,
// and `is_refused` is only about the latest.
pub data Unsent { since: Moment, is_refused: Bool = false }
