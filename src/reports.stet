// Reporting on a duty in a district.
import calls { Seen }
import server/backend { Tx, User }
import server/private_rows { Private }
import ../share/standing { Action }
import ./access
import ./boards
import ./boards { NoticeId, Subject }
import ./notices
import ./roles { Role }
import ./rows { Notice, daily_reports, Note, Report, Slot }
import ./state { State }

// What's allowed goes by how the duty stands now, whatever the caller's screen showed. `notice` is
// the one that their form said it would also acknowledge.
export mutation make(
  user: User,
  edit db: State,
  edit tx: Tx,
  seen: Seen<Subject>,
  action: Action,
  notice: NoticeId?,
  note: Note,
) {
  opened = access.open_district(db, user, seen.value.district_id)
  slot: Slot = (opened.id, seen.value.duty_id)
  title = db.duty(slot.1).definition.title
  standing = db.standing(slot)
  if opened.refusal(action, standing) is some(reason) { fail calls.forbidden(reason) }
  seen.check_unchanged(boards.subject_of(db, slot))

  // A blank hold-up clears the one that's there.
  needs_reason = action is :reopen or (action is :hold_up and db.tasks.get(slot)?.holdup is none)
  if needs_reason and note.is_blank() { fail calls.invalid("Give a reason.", field: "note") }

  tally = db.tally(slot).with_report(tx.now)
  if tally.that_day > daily_reports and (action is :hold_up or standing is :not_required) {
    fail calls.invalid("This duty has had {daily_reports} reports today. Try again tomorrow.")
  }

  report = Private(opened.id, Report {
    author_id: user.id,
    at: tx.now,
    note,
    signature: db.name_of(user.id),
  })

  match action {
    :hold_up => {
      is_open = db.tasks.update(slot, task => {
        task.holdup = if note.is_blank() { none } else { copy report }
      })

      if not is_open { panic("a duty that's missing or needless has a task") }
    }
    :put_in_place => {
      db.measures.put(slot, report)
      db.reopenings.remove(slot)
    }
    :stand_down => db.measures.remove(slot)
    :reopen => {
      db.measures.remove(slot)
      db.reopenings.insert(slot, report)
    }
    :not_running => db.reopenings.remove(slot)
  }

  db.tallies.put(slot, tally)
  db.write_log(edit tx, opened.id, :reported(action: action, duty: title), note)
  prove db.duties.all().keys().has(slot.1)  // The rules look for the duty that the entry is about.

  // If a newer notice has come, the officer may not have seen it, so the district goes on waiting.
  if boards.report_acknowledges(db, opened) is some(latest) and notice == latest {
    notices.save_acknowledgement(edit db, edit tx, user, latest)
  }
}

// Nothing calls this. It has the claims about `make`, since with claims of its own, that would be
// closed to the proofs of `State.rules`.
pub fn make_as_claimed(
  user: User,
  edit db: State,
  edit tx: Tx,
  seen: Seen<Subject>,
  action: Action,
  notice: NoticeId?,
  note: Note,
) {
  spec asked = (seen.value.district_id, seen.value.duty_id)

  // It does what was asked, to that duty alone.
  claim if succeeds {
    db.measures.has(asked) == match action {
      :put_in_place => true
      :stand_down | :reopen => false
      :hold_up | :not_running => (old db).measures.has(asked)
    }
  }

  claim if succeeds {
    db.reopenings.has(asked) == match action {
      :reopen => true
      :put_in_place | :not_running => false
      :stand_down | :hold_up => (old db).reopenings.has(asked)
    }
  }

  claim every other: Slot {
    other == asked
      or (identical(db.measures.row(other), (old db).measures.row(other))
        and identical(db.reopenings.row(other), (old db).reopenings.row(other))
        and identical(db.tasks.row(other), (old db).tasks.row(other)))
  }

  // It never acts over a report or a wording that the caller hasn't seen.
  claim if succeeds { seen.value.is_current(old db) }

  // It acknowledges just if it's an officer's, names the latest notice, and nothing is required
  // again.
  claim if succeeds
      and user.role < Role.coordinator.rank
      and (old db).notices.row(asked.0) is some(Notice { number, answer: :waiting(wait) })
      and wait.required_again.is_empty()
      and notice is some(named)
      and named.district_id == asked.0
      and named.number == number {
    db.notices.row(asked.0)?.answer is some(:acknowledged(_))
  } else {
    identical(db.notices.row(asked.0), (old db).notices.row(asked.0))
  }

  claim identical(db.unsent, (old db).unsent)  // Like the button, it cancels no officer's mail.

  // No district is taken to have heard because of someone who isn't posted there.
  claim every id: Text {
    (old db).postings.row(user.id) == id or identical(db.notices.row(id), (old db).notices.row(id))
  }

  // An officer whose screen is up to date can always do one of their tasks, or answer a check.
  claim if user.role < Role.coordinator.rank
      and (old db).postings.get(user.id) == asked.0
      and (old db).districts.has(asked.0)
      and seen.value.is_current(old db)
      and ((old db).standing(asked), action) is (:missing | :to_check, :put_in_place)
        | (:needless, :stand_down)
        | (:to_check, :not_running) {
    succeeds
  }

  make(user, edit db, edit tx, seen, action, notice, note)
}
