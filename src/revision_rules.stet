// The rules about counting changes. A revision tells a screen that's out of date, and a day's tally
// limits the reports.
part of state

fn revision_rules(before: State, after: State, edit tx: saved_state.Tx) {
  State { measures, reopenings, tallies, .. } = after
  changes_are_counted =
    tx.keeps_rule("each change raises its revision", revisions_rise(before, after))
  proved require changes_are_counted

  // Past the limit, a report has to do a task, reopen a duty or answer a reopening. Those can't
  // repeat without a coordinator.
  reports_are_limited = tx.keeps_rule(
    "a duty takes only so many reports a day",
    tallies.all_changes(before.tallies, (slot, _, _) => {
      tally = after.tally(slot)
      does_task = measures.has(slot) != before.measures.has(slot)
        and (before.measures.has(slot) or before.requires(slot))
      reopens_or_answers = reopenings.has(slot) != before.reopenings.has(slot)
      tally == before.tally(slot).with_report(tx.now)
        and (tally.that_day <= rows.daily_reports or does_task or reopens_or_answers)
    }),
  )
  proved require reports_are_limited
}

// So no district, duty or report can ever look again as it did on an older screen.
fn revisions_rise(before: State, after: State) -> Bool {
  after.districts.all_changes(before.districts, (_, old_district, new_district) => {
    (some(was), some(now)) = (old_district, new_district) else return true
    now.revision > was.revision
  })
    and after.duties.all_changes(before.duties, (_, old_duty, new_duty) => {
      (some(was), some(now)) = (old_duty, new_duty) else return true
      now.revision > was.revision
    })
    and after.tallies.all_changes(before.tallies, (slot, _, _) => is_revised(before, after, slot))
    and all_reported(before, after, slot => is_revised(before, after, slot))
}

fn is_revised(before: State, after: State, slot: Slot) -> Bool {
  after.tally(slot).revision > before.tally(slot).revision
}
