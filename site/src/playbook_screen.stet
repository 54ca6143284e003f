// Each level's duties, beside the way to undo them.
import calls
import icons { Icon }
import widgets/dialog
import ../../share/levels { Level }
import ../../src/playbook { ListedDuty }
import ./duty_forms { EditDutyDialog, NewDutyDialog }
import ./layout { Shell }

view PlaybookScreen() at "/playbook" in Shell {
  live book = await Server.playbook.list()
  live active = @book.duties.filter(duty => not duty.is_retired)
  live retired = @book.duties.filter(duty => duty.is_retired)
  var adding_to: Level? = none
  var editing_id: Text? = none

  <title>"Playbook"</title>
  <header>
    <hgroup>
      <h1>"Playbook"</h1>
      <p>"Each level requires its own duties, and those of every lower level."</p>
    </hgroup>
    if @book.may_edit and @book.duties.is_empty() {
      <button class="primary" on.click={await Server.playbook.add_typical()}>
        "Start from typical duties"
      </button>
    }
  </header>
  for level in Level.all {
    own = @active.filter(duty => duty.definition.level == level)
    in_all = @active.count(duty => level.includes(duty.definition.level))
    <div class="tier level-{level.name}">
      <div class="tier-label">
        <h2>{level.label}</h2>
        <p>{level.meaning}</p>
        <p class="tier-count">"{own.size.with_noun("duty", "duties")}, {in_all} in all"</p>
      </div>
      <div>
        for duty in own {
          <DutyRow duty={duty} may_edit={@book.may_edit} on.edit={@editing_id = duty.id}/>
        }
        if @book.may_edit {
          <button class="ghost add" on.click={@adding_to = level}>
            <Icon name={icons.plus}/>"Add a duty at {level.label}"
          </button>
        } else if own.is_empty() {
          <p class="empty">"This level adds no duties."</p>
        }
      </div>
    </div>
  }
  if not @retired.is_empty() {
    <div class="tier retired">
      <div class="tier-label"><h2>"Retired"</h2><p>"Required nowhere"</p></div>
      <div>
        for duty in @retired {
          <DutyRow duty={duty} may_edit={@book.may_edit} on.edit={@editing_id = duty.id}/>
        }
      </div>
    </div>
  }
  if @adding_to is some(level) {
    <NewDutyDialog level={level} on.close={@adding_to = none}/>
  }
  if @book.duties.first_where(duty => duty.id == @editing_id) is some(duty) {
    <EditDutyDialog duty={duty} on.close={@editing_id = none}/>
  }
}

view DutyRow(duty: ListedDuty, may_edit: Bool, on.edit) {
  live definition = duty.definition

  <article class="duty">
    <div>
      <p class="eyebrow">
        <Icon name={icons.arrow_up}/>
        "Step up within {@definition.hours_allowed.with_noun("hour", "hours")}"
      </p>
      <h3 class="typed">{@definition.title}</h3>
      <p class="muted typed">{@definition.how}</p>
    </div>
    <div>
      <p class="eyebrow"><Icon name={icons.arrow_down}/>"Stand down"</p>
      <p class="undo typed">{@definition.undo_title}</p>
      <p class="muted typed">{@definition.undo_how}</p>
    </div>
    if may_edit {
      <div class="duty-buttons">
        <button class="ghost small" aria-label="Edit {@definition.title}" on.click={on.edit()}>
          "Edit"
        </button>
        <RetireButton duty={duty}/>
      </div>
    }
  </article>
}

view RetireButton(duty: ListedDuty) {
  // With `stopping_once`, her own edit or retirement would stop her next press (stops.stet).
  live decision = calls.deciding_on(duty)
  live verb = if duty.is_retired { "Restore" } else { "Retire" }

  fn consequence() -> Text {
    if duty.is_retired {
      return "It will be required at {duty.definition.level.label} and above."
    }

    count = await Server.playbook.count_in_place(duty.id)
    if count == 0 and await Server.playbook.has_locked_titles(duty.id) {
      return "It isn't marked as in place anywhere. Where it was reopened, the officers will be asked to check."
    }

    if count == 0 {
      return "It isn't in place anywhere, so there's nothing to wind down."
    }

    "It's in place in {count.with_noun("district", "districts")}, which will be asked to wind it down."
  }

  <button
    class="ghost small"
    aria-label="{@verb} {duty.definition.title}"
    on.click={
      (detail, retires) = (await consequence(), not duty.is_retired)
      if await dialog.confirm("{@verb} “{duty.definition.title}”?", detail: detail, accept: @verb) {
        await Server.playbook.set_retired(@decision.seen, retires)
      }
    }
  >
    {@verb}
  </button>
}
