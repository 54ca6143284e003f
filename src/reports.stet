// Reporting on a duty in a district.
import calls { Seen }
import server/backend { Tx, User }
import server/private_rows { Private }
import ../share/standing { Action }
import ./access
import ./boards
import ./boards { Subject }
import ./rows { Note, Report, Slot }
import ./state { State }

// What's allowed goes by how the duty stands now, whatever the caller's screen showed.
export mutation make(
  user: User,
  edit db: State,
  edit tx: Tx,
  seen: Seen<Subject>,
  action: Action,
  note: Note,
) {
  opened = access.open_district(db, user, seen.value.district_id)
  slot: Slot = (opened.id, seen.value.duty_id)
  title = db.duty(slot.1).definition.title
  if opened.refusal(action, db.standing(slot)) is some(reason) { fail calls.forbidden(reason) }
  card = boards.card_of(db, opened, slot.1, tx.now)
  seen.check_unchanged(card.subject)

  // A blank hold-up clears the one that's there.
  needs_reason = action is :reopen or (action is :hold_up and card.holdup is none)
  if needs_reason and note.is_blank() { fail calls.invalid("Give a reason.", field: "note") }

  report = Private(opened.id, Report { author_id: user.id, at: tx.now, note })
  match action {
    :hold_up => {
      is_open = db.tasks.update(slot, task => {
        task.holdup = if note.is_blank() { none } else { copy report }
      })

      if not is_open { panic("a duty that's missing or needless has a task") }
    }
    :put_in_place => db.measures.put(slot, report)
    :stand_down | :reopen => db.measures.remove(slot)
  }

  db.write_log(edit tx, opened.id, :reported(action: action, duty: title), note)
}
