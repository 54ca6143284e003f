// Acknowledging a district's notice. The notices come by themselves (notice_upkeep.stet).
import calls { Seen }
import server/backend { Tx, User }
import ./access
import ./boards { NoticeId }
import ./rows { Acknowledgement, Notice }
import ./state { State }

export mutation acknowledge(user: User, edit db: State, edit tx: Tx, seen: Seen<NoticeId>) {
  opened = access.open_district(db, user, seen.value.district_id)
  opened.check_may_acknowledge()
  if db.wait(opened.id) is none { fail calls.invalid("There's nothing left to acknowledge.") }
  number = db.notice_count(opened.id)
  seen.check_unchanged(NoticeId { district_id: opened.id, number })

  acknowledgement = Acknowledgement { author: db.name_of(user.id), at: tx.now }
  db.notices.put(opened.id, Notice { number, answer: :acknowledged(acknowledgement) })
  db.write_log(edit tx, opened.id, :acknowledged, "")
}
