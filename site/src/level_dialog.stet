// Sets the level of one district or several, and first shows what that would do.
import widgets/toasts
import ../../share/levels { Level }
import ../../src/alerts { Alert, Effect }
import ./layout { FormButtons, FormDialog }
import ./level_views { LevelChip }
import ./stops { Stop, stopping_once }

pub view LevelDialog(targets: List<Alert>, on.save, on.close) {
  var level: Level = targets.max_by(it => Int(it.level))?.level else :green
  var advisory: Text = if targets is [only] { only.advisory } else { "" }
  var first_advisory = @advisory
  var at_opening = targets
  live decision = stopping_once(:level, targets)
  live effects = Server.alerts.preview(targets.map(it => it.district_id), @level)
  live names = if targets is [only] { only.name } else { "{targets.size} districts" }

  // An advisory that was written for the old level would mislead at the new one.
  fn choose(chosen: Level) {
    @level = chosen
    if @advisory == @first_advisory { @advisory = "" }
  }

  <FormDialog title="Alert level for {@names}" on.close={on.close()}>
    <form
      data-never-store=""
      on.submit={
        await Server.alerts.set_level(@decision.press(), @level, form) catch e {
          return @decision.refused(e)
        }

        toasts.show("Set {@names} to {@level.label}.", kind: :success)
        on.save()
        on.close()
      }
    >
      if @decision.is_stopped {
        <Stop><Changes before={@at_opening} after={targets}/></Stop>
      }
      <div class="choices" role="radiogroup" aria-label="Level">
        for choice in Level.all {
          <label class="choice level-{choice.name}">
            <input
              type="radio"
              name="choice"
              aria-label={choice.label}
              checked={choice == @level}
              on.change={choose(choice)}
            />
            <b>{choice.label}</b>
          </label>
        }
      </div>
      <ul class="list">
        for target in targets {
          <li>
            <div>
              {target.name}
              <small class="effect">
                if (@effects else []).first_where(it => it.district_id == target.district_id)
                    is some(effect) {
                  "{describe(effect)}"
                } else {
                  "…"
                }
              </small>
            </div>
            <LevelChip level={target.level}/> "→" <LevelChip level={@level}/>
            if not target.advisory.is_blank() and target.advisory != @advisory {
              <small class="replaced muted typed">"This replaces “{target.advisory}”"</small>
            }
          </li>
        }
      </ul>
      <div>
        <label>
          "Advisory for the officers (optional)"
          <textarea name="advisory" value={edit @advisory}></textarea>
        </label>
      </div>
      <FormButtons submit="Set to {@level.label}" on.cancel={on.close()}/>
    </form>
  </FormDialog>
}

// The districts that have changed, with the highest level first.
view Changes(before: List<Alert>, after: List<Alert>) {
  <ul class="changes">
    for now in after.filter(it => not before.has(it)).sorted_by(it => -Int(it.level)) {
      <li class="typed">
        <b>{now.name}</b>
        for was in before if was.district_id == now.district_id and was.name != now.name {
          " (was {was.name})"
        }
        " " <LevelChip level={now.level}/> " "
        if now.advisory.is_blank() { "No advisory" } else { "“{now.advisory}”" }
      </li>
    }
    for was in before if not after.any(it => it.district_id == was.district_id) {
      <li class="typed"><b>{was.name}</b> " has been removed."</li>
    }
  </ul>
}

fn describe(effect: Effect) -> Text {
  var parts = List<Text>()
  if effect.step_up > 0 { parts.push("{effect.step_up} to step up") }
  if effect.wind_down > 0 { parts.push("{effect.wind_down} to wind down") }
  if effect.kept > 0 {
    parts.push("{effect.kept.with_noun("wind-down", "wind-downs")} called off")
  }

  if effect.dropped > 0 { parts.push("{effect.dropped} no longer asked for") }
  if parts.is_empty() { "No change to its tasks" } else { parts.join(", ") }
}
