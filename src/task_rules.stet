// The rules about tasks, their clocks and their hold-ups. task_upkeep.stet opens and closes them.
part of state

fn task_rules(before: State, after: State, edit tx: saved_state.Tx) {
  is_coordinator = is_by_coordinator(tx)
  posting = before.postings.get(tx.user_id)

  // Anyone's change may open or close a task, but only a hold-up edits one.
  only_own_officers_hold_up = tx.keeps_rule(
    "only a district's officers say what's holding up its tasks",
    after.tasks.all_changes(before.tasks, (slot, old_task, new_task) => {
      old_task is none or new_task is none or (not is_coordinator and posting == slot.0)
    }),
  )
  proved require only_own_officers_hold_up

  clocks_are_true = tx.keeps_rule(
    "a task starts afresh when it appears, and keeps its clock",
    after.tasks.all_changes(before.tasks, (_, old_task, new_task) => {
      task = new_task else return true
      if old_task is some(earlier) {
        task.opened_at == earlier.opened_at
      } else {
        task.opened_at == tx.now and task.holdup is none
      }
    }),
  )
  proved require clocks_are_true

  // `tasks_still_match` looks only at what has changed. This never runs, so it covers every row.
  if not tx.skips_proof {
    proved require every slot: Slot { after.has_task_if_due(slot) }
  }
}

fn task_invariants(before: State, after: State, edit checks: saved_state.Checks) {
  tasks_match = checks.keeps_rule(
    "the tasks match what's required and what's in place",
    tasks_still_match(before, after),
  )
  proved require tasks_match
}

// Tests each slot whose task, measure, district or duty has changed.
fn tasks_still_match(before: State, after: State) -> Bool {
  State { districts, duties, measures, tasks, .. } = after
  tasks.all_changes(before.tasks, (slot, _, _) => after.has_task_if_due(slot))
    and measures.all_changes(before.measures, (slot, _, _) => after.has_task_if_due(slot))
    and districts.all_changes(before.districts, (id, _, _) => {
      duties.all().keys().all(duty_id => after.has_task_if_due((id, duty_id)))
    })
    and duties.all_changes(before.duties, (id, _, _) => {
      districts.all().keys().all(district_id => after.has_task_if_due((district_id, id)))
    })
}

// There's a task wherever what's in place differs from what's required, and nowhere else.
pub fn State.has_task_if_due(self, slot: Slot) -> Bool {
  @tasks.has(slot)
    == (@districts.has(slot.0) and @duties.has(slot.1) and @requires(slot) != @measures.has(slot))
}
