// The rules about notices, waits, acknowledgements and chases. notice_upkeep.stet gives the
// notices.
part of state

fn notice_rules(before: State, after: State, edit tx: saved_state.Tx) {
  State { districts, notices, .. } = after
  is_coordinator = is_by_coordinator(tx)
  posting = before.postings.get(tx.user_id)

  notices_follow_news = tx.keeps_rule(
    "a district gets a notice just when a coordinator changes what it has to do",
    districts.all().keys().all(id => {
      is_due = is_coordinator and has_news(before, after, id)
      after.notice_count(id) == before.notice_count(id) + if is_due { 1 } else { 0 }
    })
      and notices.all_changes(before.notices, (id, was, _) => was is not none or districts.has(id)),
  )
  proved require notices_follow_news

  only_own_officers_acknowledge = tx.keeps_rule(
    "only a district's officers acknowledge, and only its latest notice, once",
    notices.all_changes(before.notices, (id, was, notice) => {
      some(Notice { number, answer: :acknowledged(acknowledgement) }) = notice else return true
      not is_coordinator
        and posting == id
        and before.wait(id) is not none
        and was?.number == number
        and acknowledgement == Acknowledgement { author: before.name_of(tx.user_id), at: tx.now }
    }),
  )
  proved require only_own_officers_acknowledge

  // Only the button ends that warning. A coordinator's notice keeps it up to date.
  warnings_outlast_reports = tx.keeps_rule(
    "an officer's report never clears what's required again",
    is_coordinator or notices.all_changes(before.notices, (id, _, _) => {
      wait = before.wait(id) else return true
      wait.required_again.is_empty() or all_reported(before, after, _ => false)
    }),
  )
  proved require warnings_outlast_reports

  waits_are_true = tx.keeps_rule(
    "a wait starts with a notice, and keeps its clock",
    notices.all_changes(before.notices, (id, _, _) => {
      wait = after.wait(id) else return true
      if before.wait(id) is some(earlier) {
        wait.since == earlier.since
      } else {
        wait.since == tx.now and after.notice_count(id) > before.notice_count(id)
      }
    }),
  )
  proved require waits_are_true

  rises_are_chased = tx.keeps_rule(
    "a district that rises to Orange or Red is due to be chased",
    districts.all_changes(before.districts, (id, _, district) => {
      now = district else return true
      follows_any_rise(before, id, now.level, after.wait(id)?.chase, tx.now)
    }),
  )
  proved require rises_are_chased
}

// If coming to `level` is a rise to Orange or Red, the district's chase has to be due in 30
// minutes, or else still due when it was.
fn follows_any_rise(before: State, id: Text, level: Level, chase: Chase?, now: Moment) -> Bool {
  was = before.districts.get(id)?.level else return true
  if (was, level) is not (:green | :yellow, :orange | :red) | (:orange, :red) { return true }
  some(:due(at)) = chase else return false
  at == if before.wait(id)?.chase is some(:due(earlier)) { earlier } else { now + 30m }
}
