// The rule about who is to be mailed. notice_upkeep.stet queues the mail.
part of state

fn mail_rules(before: State, after: State, edit tx: saved_state.Tx) {
  State { postings, unsent, .. } = after
  officers_are_mailed = tx.keeps_rule(
    "a notice has a mail for each of its officers, and for nobody else",
    postings.all().keys().all(user_id => {
      id = district_to_mail(before, after, tx.members, user_id) else return true
      unsent.has((id, user_id))
    }) and unsent.all().keys().all(key => postings.get(key.1) == key.0),
  )
  proved require officers_are_mailed
}
