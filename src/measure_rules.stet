// The rules about what's in place, and about reopenings.
part of state

fn measure_rules(before: State, after: State, edit tx: saved_state.Tx) {
  State { districts, duties, measures, reopenings, .. } = after
  is_coordinator = is_by_coordinator(tx)
  posting = before.postings.get(tx.user_id)

  only_reports_change_measures = tx.keeps_rule(
    "changing a level or a duty never changes what's in place",
    has_same_setup(before, after) or measures.all_changes(before.measures, (_, _, _) => false),
  )
  proved require only_reports_change_measures

  // The exception is a coordinator's reopening of a required duty that was marked by mistake.
  only_own_officers_mark = tx.keeps_rule(
    "only a district's officers mark its measures",
    measures.all_changes(before.measures, (slot, _, measure) => {
      if is_coordinator { measure is none and after.requires(slot) } else { posting == slot.0 }
    }),
  )
  proved require only_own_officers_mark

  reopenings_await_answers = tx.keeps_rule(
    "a reopening stays until one of its district's officers answers it",
    measures.all_changes(
      before.measures,
      (slot, _, _) => not is_coordinator or reopenings.has(slot),
    )
      and reopenings.all_changes(before.reopenings, (slot, old_reopening, new_reopening) => {
        if new_reopening is not none {
          is_coordinator
            and old_reopening is none
            and before.measures.has(slot)
            and not measures.has(slot)
        } else {
          not is_coordinator
            and posting == slot.0
            and (measures.has(slot) or not after.requires(slot))
        }
      }),
  )
  proved require reopenings_await_answers

  none_is_overwritten = tx.keeps_rule(
    "a measure that's in place is never overwritten",
    measures.all_changes(before.measures, (_, old_measure, new_measure) => {
      old_measure is none or new_measure is none
    }),
  )
  proved require none_is_overwritten

  required_measures_stay = tx.keeps_rule(
    "no officer stands down a required measure",
    measures.all_changes(before.measures, (slot, _, measure) => {
      is_coordinator or measure is not none or not after.requires(slot)
    }),
  )
  proved require required_measures_stay

  none_is_forgotten = tx.keeps_rule(
    "a measure keeps its district and its duty",
    duties.all_changes(before.duties, (_, _, duty) => duty is not none)
      and districts.all_changes(before.districts, (id, _, district) => {
        district is not none or (measures.count_under(id) == 0 and reopenings.count_under(id) == 0)
      })
      and measures.all_changes(before.measures, (slot, _, measure) => {
        measure is none or (districts.has(slot.0) and duties.has(slot.1))
      }),
  )
  proved require none_is_forgotten

  locked_titles_stay = tx.keeps_rule(
    "a duty that may be running keeps its titles",
    duties.all_changes(before.duties, (id, old_duty, new_duty) => {
      (some(was), some(now)) = (old_duty, new_duty) else return true
      was.definition.titles() == now.definition.titles() or not before.has_locked_titles(id)
    }),
  )
  proved require locked_titles_stay

  // The rules above look only at what has changed. This never runs, so it covers every row: a
  // measure that may be running keeps its district and its titles, until one of that district's
  // officers ends it.
  if not tx.skips_proof {
    proved require every slot: Slot {
      if before.may_be_running(slot)
          and before.districts.has(slot.0)
          and before.duties.row(slot.1) is some(was) {
        districts.has(slot.0)
          and duties.row(slot.1) is some(now)
          and now.definition.title == was.definition.title
          and now.definition.undo_title == was.definition.undo_title
          and (after.may_be_running(slot) or (not is_coordinator and posting == slot.0))
      }
    }
  }
}

fn measure_invariants(before: State, after: State, edit checks: saved_state.Checks) {
  State { measures, reopenings, .. } = after
  placing_answers = checks.keeps_rule(
    "putting a duty in place answers its reopening",
    measures.all_changes(before.measures, (slot, _, measure) => {
      measure is none or not reopenings.has(slot)
    })
      and reopenings.all_changes(before.reopenings, (slot, _, reopening) => {
        reopening is none or not measures.has(slot)
      }),
  )
  proved require placing_answers
}
