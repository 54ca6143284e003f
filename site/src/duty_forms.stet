// Adding a duty to the playbook, and editing one.
import editing { Draft }
import ../../share/levels { Level }
import ../../src/playbook { Definition, ListedDuty }
import ./layout { Field, FormButtons, FormDialog }

pub view NewDutyDialog(level: Level, on.close) {
  var draft = Draft<Definition>.blank().preset((edit new) => new.level.set(level))

  <FormDialog title="Add a duty" on.close={on.close()}>
    <form
      edits={edit @draft}
      key={level.name}
      on.submit={
        _ = await Server.playbook.add(form)
        on.close()
      }
    >
      <DutyFields duty={edit @draft}/>
      <FormButtons submit="Add duty" on.cancel={on.close()}/>
    </form>
  </FormDialog>
}

pub view EditDutyDialog(duty: ListedDuty, on.close) {
  live in_place = Server.playbook.count_in_place(duty.id)
  live is_locked = Server.playbook.has_locked_titles(duty.id)
  var draft = Draft.of(duty.definition)

  <FormDialog title="Edit a duty" on.close={on.close()}>
    <form
      edits={edit @draft}
      key={duty.id}
      on.submit={
        await Server.playbook.update(duty.id, form)
        on.close()
      }
    >
      if @is_locked == true and @in_place is some(count) {
        <p class="alert">
          if count > 0 {
            "This is in place in {count.with_noun("district", "districts")}, "
          } else {
            "This was reopened in a district that hasn't answered yet, "
          }
          "so its title and its wind-down task are locked. To replace it, add the new duty first, and then retire this one."
        </p>
      }
      <DutyFields
        duty={edit @draft}
        locked_to={if @is_locked == true { duty.definition } else { none }}
      />
      <FormButtons submit="Save" on.cancel={on.close()}/>
    </form>
  </FormDialog>
}

// A title that was retyped before the lock came stays open, so that it can be put back. Putting it
// back unasked would let the rest of that edit be saved under the old title.
view DutyFields(edit duty: Draft<Definition>, locked_to: Definition? = none) {
  <Field
    label="Duty"
    value={edit @duty.title}
    placeholder="Staff a night desk"
    disabled={locked_to?.title == @duty.title.text()}
    required
    autofocus
  />
  <div><label>"How to do it (optional)" <textarea value={edit @duty.how}></textarea></label></div>
  <div class="field-pair">
    <label>
      "Required from"
      <select value={edit @duty.level}>
        for level in Level.all { <option value={level.name}>{level.label}</option> }
      </select>
    </label>
    <Field label="Hours allowed" type="number" value={edit @duty.hours_allowed} required/>
  </div>
  <Field
    label="Wind-down task"
    value={edit @duty.undo_title}
    placeholder="Close the night desk"
    disabled={locked_to?.undo_title == @duty.undo_title.text()}
    required
  />
  <div>
    <label>"How to undo it (optional)" <textarea value={edit @duty.undo_how}></textarea></label>
  </div>
}
