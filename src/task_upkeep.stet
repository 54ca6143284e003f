// Opens and closes tasks. This runs after every change, so no mutation has to remember to.
part of state

fn State.update_tasks(edit self, now: Moment) {
  // There's a task wherever what's in place differs from what's required, and nowhere else.
  claim every slot: Slot {
    @tasks.has(slot)
      == (@districts.has(slot.0) and @duties.has(slot.1) and @requires(slot) != @measures.has(slot))
  }

  // A task that's still open is left alone, so its clock doesn't start again.
  claim every slot: Slot {
    if (old @tasks).has(slot) and @tasks.has(slot) {
      identical(@tasks.row(slot), (old @tasks).row(slot))
    }
  }

  // A new task's clock starts now, and nothing is holding it up yet.
  claim every slot: Slot {
    if @tasks.has(slot) and not (old @tasks).has(slot) {
      identical(@tasks.row(slot), some(Task { opened_at: now }))
    }
  }

  wanted = @slots_with_work()
  close_all_but(edit @tasks, wanted)
  open_each(edit @tasks, wanted, now)
}

fn State.slots_with_work(self) -> Set<Slot> {
  var slots = Set<Slot>()
  (district_ids, duty_ids) = (@districts.all().keys(), @duties.all().keys())
  for i, district_id in district_ids {
    invariant every slot: Slot {
      slots.has(slot)
        == (district_ids[..i].has(slot.0) and duty_ids.has(slot.1) and @standing(slot).is_task)
    }

    spec earlier = slots
    for j, duty_id in duty_ids {
      invariant every slot: Slot {
        slots.has(slot)
          == (earlier.has(slot)
            or (slot.0 == district_id and duty_ids[..j].has(slot.1) and @standing(slot).is_task))
      }

      if @standing((district_id, duty_id)).is_task { slots.add((district_id, duty_id)) }
    }
  }

  slots
}

fn close_all_but(edit tasks: store.Table<Slot, Task>, wanted: Set<Slot>) {
  open = tasks.all().keys()
  for i, slot in open {
    invariant every other: Slot {
      identical(
        tasks.row(other),
        if open[..i].has(other) and not wanted.has(other) { none } else { (old tasks).row(other) },
      )
    }

    if not wanted.has(slot) { tasks.remove(slot) }
  }
}

fn open_each(edit tasks: store.Table<Slot, Task>, wanted: Set<Slot>, now: Moment) {
  for slot in wanted {
    invariant every other: Slot {
      if (old tasks).has(other) {
        identical(tasks.row(other), (old tasks).row(other))
      } else if wanted.has(other) and not _rest.has(other) {
        identical(tasks.row(other), some(Task { opened_at: now }))
      } else {
        not tasks.has(other)
      }
    }

    if not tasks.has(slot) { tasks.put(slot, Task { opened_at: now }) }
  }
}
