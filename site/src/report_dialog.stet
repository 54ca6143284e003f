// Asks for a note, and sends a report about a duty.
import widgets/toasts
import ../../share/standing { Action }
import ../../src/alerts { Alert }
import ../../src/boards { Card, NoticeId, Subject }
import ../../src/reports
import ./duty_card { Remarks, wording }
import ./layout { FormButtons, FormDialog }
import ./level_views { LevelChip }
import ./stops { Stop, stopping_once }

// The note's label, and the button's.
table form_words(action: Action) -> (Str, Str) {
  :put_in_place => ("Where it is, and who to call (optional)", "Mark as in place")
  :stand_down   => ("Note (optional)", "Mark as stood down")
  :hold_up      => ("What's holding it up?", "Tell the coordinator")
  :reopen       => ("Why isn't it really in place?", "Reopen the duty")
  :not_running  => ("What you found (optional)", "Mark as not running")
}

// `notice` is the one that a report would also acknowledge.
pub view ReportDialog(card: Card, action: Action, alert: Alert, notice: NoticeId?, on.close) {
  // The dialog hides the board, so it doesn't acknowledge a notice that comes while it's open.
  var notice_at_opening = notice
  live acknowledging: NoticeId? = if notice == @notice_at_opening { notice } else { none }
  var at_opening = card.subject
  live decision = stopping_once(:report, card.subject)
  live duty = card.subject.definition

  (title, how) = wording(card, action: action)
  (note_label, submit) = form_words(action)

  <FormDialog title={title} on.close={on.close()}>
    <form
      key={"{card.subject.duty_id} {action.name}"}
      on.submit={
        await Server.reports.make(@decision.press(), action, @acknowledging, form) catch e {
          return @decision.refused(e)
        }

        toasts.show("{action.past}: {@duty.title}", kind: :success)
        on.close()
      }
    >
      if @decision.is_stopped { <Stop><Changes before={@at_opening} card={card}/></Stop> }
      if action is :stand_down | :not_running and card.standing.is_required {
        <p class="alert danger" role="alert">
          "Stop: this has become required again. "
          if card.standing is :missing {
            "Put it in place."
          } else {
            "Keep it running. If it has already been taken down, put it back, or ask the coordinator to reopen it."
          }
        </p>
      } else if not how.is_blank() {
        <p class="muted typed">{how}</p>
      }
      if action is :put_in_place and card.standing is :to_check | :not_required {
        <p class="alert warning" role="alert">
          "This isn't required now. If it's in place anyway, say so, and you'll get a task to wind it down."
        </p>
      }
      <div><label>{note_label} <textarea name="note" autofocus></textarea></label></div>
      if action is :hold_up and card.holdup is some(holdup) {
        <p class="muted typed">
          "This replaces “{holdup.note}”. Leave it blank if the hold-up is over."
        </p>
      }
      if @acknowledging is not none {
        <div class="notice alert warning">
          <p class="typed">"{alert.name} is at " <LevelChip level={alert.level}/></p>
          if not alert.advisory.is_blank() { <p class="typed">{alert.advisory}</p> }
          <p><b>"This also acknowledges the notice."</b></p>
        </div>
      }
      <FormButtons submit={submit} on.cancel={on.close()}/>
    </form>
  </FormDialog>
}

// What has happened to a duty since its form was opened, and how it stands now.
view Changes(before: Subject, card: Card) {
  duty = card.subject.definition

  if card.subject.revision != before.revision { <p>"Someone has reported on this duty."</p> }
  if duty != before.definition {
    <p>
      "This duty has been edited. It's for {duty.level.label} and above, and allows {duty.hours_allowed.with_noun("hour", "hours")}."
    </p>
  }
  <p>"How it stands now: " <b class="standing">{card.standing.label}</b></p>
  <Remarks card={card}/>
}
