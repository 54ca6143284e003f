// Tells the coordinators about a district that's at Orange or Red, and hasn't acknowledged.
import server/jobs
import server/jobs { Queue }
import server/saved_state { Tx }
import ./access
import ./mail_queue { Errand, Mails }
import ./rows { Answer, Notice, Wait }
import ./state { database, State }

// Runs until the server stops. notice_upkeep.stet sets the times.
pub fn chase_when_due() {
  jobs.when_due(database, db => db.notices.times(it => it.chase), queue_chase)
}

fn queue_chase(edit db: State, edit tx: Tx, district_id: Str) {
  wait = db.wait(district_id) else panic("only a waiting district is due")
  for member in tx.members.list().items.filter(member => access.is_active_coordinator(member)) {
    errand = Errand { district_id, user_id: member.id, reason: :chase(wait.since) }
    Mails {}.add(edit tx, member.id, errand)
  }

  answer = Answer.waiting(Wait { ..wait, chase: :made })
  db.notices.put(district_id, Notice { number: db.notice_count(district_id), answer })
}
