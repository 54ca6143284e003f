// Gives districts their notices, and queues their mail. That's done in each change by a
// coordinator, once the tasks are up to date, so no mutation has to remember to, and a notice is
// saved just if its change is.
part of state

import server/jobs { Queue }

// Whether the district's level, advisory, tasks or deadlines have changed. A district that has just
// been added has no news.
fn has_news(before: State, after: State, id: Text) -> Bool {
  // The rules and the code both call this, so only this claim would notice a mistake in it.
  claim result == is_news(before, after, id)

  (some(was), some(now)) = (before.districts.get(id), after.districts.get(id)) else return false
  was.level != now.level
    or was.advisory != now.advisory
    or after.duties.all().keys().any(duty_id => {
      slot: Slot = (id, duty_id)
      before.tasks.has(slot) != after.tasks.has(slot)
        or before.deadline(slot) != after.deadline(slot)
    })
}

spec fn is_news(before: State, after: State, id: Text) -> Bool {
  before.districts.row(id) is some(was)
    and after.districts.row(id) is some(now)
    and (was.level != now.level or was.advisory != now.advisory or any duty_id: Text {
      after.duties.has(duty_id)
        and (before.tasks.has((id, duty_id)) != after.tasks.has((id, duty_id))
          or before.deadline((id, duty_id)) != after.deadline((id, duty_id)))
    })
}

fn State.give_notices(edit self, before: State, now: Moment) {
  claim every id: Text {
    if is_news(before, old self, id) {
      is_next_notice(before, old self, id, @notices.row(id), now)
    } else {
      identical(@notices.row(id), (old @notices).row(id))
    }
  }

  ids = @districts.all().keys().filter(id => has_news(before, self, id))
  for done, id in ids {
    invariant every other: Text {
      if ids[..done].has(other) {
        is_next_notice(before, old self, other, @notices.row(other), now)
      } else {
        identical(@notices.row(other), (old @notices).row(other))
      }
    }

    @notices.put(id, Notice {
      number: before.notice_count(id) + 1,
      answer: :waiting(next_wait(before, self, id, now)),
    })
  }
}

spec fn is_next_notice(
  before: State,
  after: State,
  id: Text,
  notice: Notice?,
  now: Moment,
) -> Bool {
  notice is some(Notice { number, answer: :waiting(wait) })
    and number == before.notice_count(id) + 1
    and wait.since == (before.wait(id)?.since else now)
    and after.districts.row(id) is some(district)
    and follows_any_rise(before, id, district.level, wait.chase, now)
}

// A notice's job takes the place of any earlier one, so those that pile up make one mail.
fn State.queue_mail(edit self, before: State, edit tx: saved_state.Tx) {
  claim identical(tx.members, old tx.members)
  claim tx.now == old tx.now and tx.user_id == old tx.user_id and tx.role == old tx.role
  claim every user_id: Text {
    if district_to_mail(before, self, tx.members, user_id) is some(id) {
      @unsent.has((id, user_id))
    }
  }

  officers = @postings.all().keys()
  for done, user_id in officers {
    invariant identical(tx.members, old tx.members)
    invariant every earlier in officers[..done] {
      if district_to_mail(before, self, tx.members, earlier) is some(id) {
        @unsent.has((id, earlier))
      }
    }

    district_id = district_to_mail(before, self, tx.members, user_id) else continue
    key = (district_id, user_id)
    @unsent.put(key, Unsent { since: @unsent.get(key)?.since else tx.now })
    reason = Reason.notice(@notice_count(district_id))
    Mails {}.remove_for(edit tx, user_id)
    Mails {}.add(edit tx, user_id, Errand { district_id, user_id, reason })
  }
}

// The officer's district, if they have joined and this change has given it a notice.
fn district_to_mail(
  before: State,
  after: State,
  accounts: members.Members,
  user_id: Text,
) -> Text? {
  // The rules and the code both call this, so only this claim would notice a mistake in it.
  claim if after.postings.row(user_id) is some(posting)
      and (after.notices.row(posting)?.number else 0) > (before.notices.row(posting)?.number else 0)
      and accounts.get(user_id)?.invited == false {
    result == posting
  } else {
    result is none
  }

  id = try after.postings.get(user_id)
  if after.notice_count(id) > before.notice_count(id) and has_joined(accounts, user_id) {
    id
  } else {
    none
  }
}

// An officer's unsent mail goes with their posting. Its job then finds nothing to send.
fn State.drop_mail_of_leavers(edit self) {
  claim every key: (Text, Text) {
    @unsent.has(key) == ((old @unsent).has(key) and @postings.row(key.1) == key.0)
  }

  for key in @unsent.all().keys() {
    if @postings.get(key.1) != key.0 { @unsent.remove(key) }
  }
}

// The district's wait once it has had this notice. Only a change that gives one can call off a
// wind-down, or end what's required and in place, so `required_again` is only worked out here.
fn next_wait(before: State, after: State, id: Text, now: Moment) -> Wait {
  claim result.since == (before.wait(id)?.since else now)
  claim after.districts.row(id) is some(district)
    and follows_any_rise(before, id, district.level, result.chase, now)

  wait = before.wait(id) else Wait { since: now }
  required_again = after.duties.all().keys().filter(duty_id => {
    after.standing((id, duty_id)) is :in_place
      and (before.standing((id, duty_id)) is :needless or wait.required_again.has(duty_id))
  })

  (some(was), some(level)) = (before.districts.get(id)?.level, after.districts.get(id)?.level)
    else panic("only a district has news")
  Wait { since: wait.since, required_again, chase: next_chase(wait.chase, was, level, now) }
}

// A district is chased once it has been both waiting and at Orange or Red for 30 minutes on end.
// After that, only a rise starts another 30. If `at <= now`, the minutes have been served and
// chasing.stet just hasn't run yet, so a fall in the level comes too late to call the chase off.
fn next_chase(chase: Chase, was: Level, level: Level, now: Moment) -> Chase {
  match chase {
    :made if was.includes(level) => :made
    :due(at) if level.includes(:orange) or at <= now => :due(at)
    else => if level.includes(:orange) { :due(now + 30m) } else { :not_due }
  }
}
