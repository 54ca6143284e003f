// Gives districts their notices. This runs in each change, once the tasks are up to date, so no
// mutation has to remember to, and a notice is saved just if its change is.
part of state

import server/jobs { Queue }

// Whether the district's level, advisory, tasks or deadlines have changed. A district that has just
// been added has no news.
fn has_news(before: State, after: State, id: Text) -> Bool {
  (some(was), some(now)) = (before.districts.get(id), after.districts.get(id)) else return false
  if was.level != now.level or was.advisory != now.advisory { return true }

  same_tasks = after.tasks.all_changes(before.tasks, (slot, old_task, new_task) => {
    slot.0 != id or (old_task is none) == (new_task is none)
  })

  same_deadlines = after.duties.all_changes(before.duties, (duty_id, _, _) => {
    before.deadline((id, duty_id)) == after.deadline((id, duty_id))
  })

  not (same_tasks and same_deadlines)
}

fn State.give_notices(edit self, before: State, edit tx: saved_state.Tx) {
  for id in @districts.all().keys().filter(id => has_news(before, self, id)) {
    @notices.put(id, Notice {
      number: before.notice_count(id) + 1,
      answer: :waiting(next_wait(before, self, id, tx.now)),
    })

    @queue_mail(edit tx, id)
  }
}

// A notice's job takes the place of any earlier one, so those that pile up make one mail.
fn State.queue_mail(edit self, edit tx: saved_state.Tx, district_id: Text) {
  reason = Reason.notice(@notice_count(district_id))
  for user_id in @joined_officers(tx.members, district_id) {
    key = (district_id, user_id)
    @unsent.put(key, Unsent { since: @unsent.get(key)?.since else tx.now })
    Mails {}.remove_for(edit tx, user_id)
    Mails {}.add(edit tx, user_id, Errand { district_id, user_id, reason })
  }
}

// An officer's unsent mail goes with their posting. Its job then finds nothing to send.
fn State.drop_mail_of_leavers(edit self) {
  for key in @unsent.all().keys() {
    if @postings.get(key.1) != key.0 { @unsent.remove(key) }
  }
}

// Only a change that gives a notice can call off a wind-down, or end what's required and in place.
fn next_wait(before: State, after: State, id: Text, now: Moment) -> Wait {
  wait = before.wait(id) else Wait { since: now }
  required_again = after.duties.all().keys().filter(duty_id => {
    after.standing((id, duty_id)) is :in_place
      and (before.standing((id, duty_id)) is :needless or wait.required_again.has(duty_id))
  })

  level = after.districts.get(id)?.level else panic("only a district has news")
  Wait { since: wait.since, required_again, chase: next_chase(wait.chase, level, now) }
}

// A district is chased once it has been both waiting and at Orange or Red for 30 minutes on end.
fn next_chase(chase: Chase, level: Level, now: Moment) -> Chase {
  match chase {
    :made => :made
    :due(at) if level.includes(:orange) or at <= now => :due(at)
    else => if level.includes(:orange) { :due(now + 30m) } else { :not_due }
  }
}
