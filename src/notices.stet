// Acknowledging a district's notice. The notices come by themselves (notice_upkeep.stet).
import calls { Seen }
import server/backend { Tx, User }
import ../share/stop_words
import ./access
import ./boards { NoticeId }
import ./roles { Role }
import ./rows { Acknowledgement, Notice }
import ./state { State }

export mutation acknowledge(user: User, edit db: State, edit tx: Tx, seen: Seen<NoticeId>) {
  opened = access.open_district(db, user, seen.value.district_id)
  opened.check_may_acknowledge()
  if db.wait(opened.id) is none { fail calls.invalid("There's nothing left to acknowledge.") }
  latest = NoticeId.latest(db, opened.id)
  seen.check_unchanged(latest, message: stop_words.for_button)
  save_acknowledgement(edit db, edit tx, user, latest)
}

// The button and a report both end a wait with this.
pub fn save_acknowledgement(edit db: State, edit tx: Tx, user: User, notice: NoticeId) {
  NoticeId { district_id, number } = notice
  acknowledgement = Acknowledgement { author: db.name_of(user.id), at: tx.now }
  db.notices.put(district_id, Notice { number, answer: :acknowledged(acknowledgement) })
  db.write_log(edit tx, district_id, :acknowledged, "")
}

// Nothing calls this. It has the claims about `acknowledge`, since with claims of its own, that
// would be closed to the proofs of `State.rules`.
pub fn acknowledge_as_claimed(user: User, edit db: State, edit tx: Tx, seen: Seen<NoticeId>) {
  spec id = seen.value.district_id
  claim succeeds
    == (user.role < Role.coordinator.rank
      and (old db).postings.row(user.id) == id
      and (old db).districts.has(id)
      and (old db).notices.row(id) is some(Notice { number, answer: :waiting(_) })
      and number == seen.value.number)
  claim if succeeds { db.notices.row(id)?.answer is some(:acknowledged(_)) }

  // It moves no deadline, and cancels no officer's mail.
  claim identical(db.tasks, (old db).tasks) and identical(db.unsent, (old db).unsent)

  acknowledge(user, edit db, edit tx, seen)
}
