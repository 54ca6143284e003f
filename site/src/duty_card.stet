// One duty on a district's board.
import locale
import widgets/relative_time { RelativeTime }
import ../../share/standing { Action }
import ../../share/wording { wind_down_words }
import ../../src/boards { Card, SignedNote }
import ./level_views { LevelChip }

// A report that someone has begun to make.
pub data Intent { card: Card, action: Action }

pub view DutyCard(card: Card, on.report: Intent) {
  live duty = card.subject.definition

  (title, how) = wording(card)

  <article
    class="duty-card"
    class.overdue={card.is_overdue}
    class.idle={card.standing is :not_required}
  >
    <div class="top">
      <h3 class="typed">{title}</h3>
      if card.is_retired {
        <span class="badge">"Retired"</span>
      } else if card.standing is :needless {
        // The level's color would make this look urgent.
        <span class="badge">"Was for {@duty.level.label}"</span>
      } else {
        <LevelChip level={@duty.level}/>
      }
    </div>
    if not how.is_blank() { <p class="muted typed">{how}</p> }
    <Remarks card={card}/>
    <div class="bottom">
      <TaskClock card={card}/>
      for action in card.actions key action {
        label = if card.standing is :to_check and action is :put_in_place {
          "It's running"
        } else {
          action.label
        }
        <button
          class="small"
          class.primary={card.standing.is_task and action is not :hold_up}
          class.ghost={action is :hold_up | :reopen}
          aria-label="{label}: {@duty.title}"
          on.click={on.report(Intent { card, action })}
        >
          {label}
        </button>
      }
    </div>
  </article>
}

// The title and instructions on a card, or on its form for `action`. Those are the wind-down's if
// that's what it's about, but never while the duty is required, as it may be under an open form.
pub fn wording(card: Card, action: Action? = none) -> (Text, Text) {
  duty = card.subject.definition
  match (action, card.standing) {
    (none | some(:hold_up), :needless)
      | (some(:stand_down), :needless | :to_check | :not_required) =>
        wind_down_words(duty.undo_title, duty.undo_how, card.clearing_title)
    else => (duty.title, duty.how)
  }
}

// When a missing duty is due, or how long a needless one has waited.
pub view TaskClock(card: Card) {
  if card.due_at is some(due_at) {
    if card.is_overdue {
      <span class="clock danger">"Was due " <RelativeTime at={due_at} is_past={true}/></span>
    } else {
      <span class="clock">"Due {day_and_time(due_at)}"</span>
    }
  } else if card.opened_at is some(opened_at) {
    <span class="clock">"Needless since {day_and_time(opened_at)}"</span>
  }
}

pub fn day_and_time(at: Moment) -> Text {
  "{locale.moment_date(at, :month_and_day)}, {locale.moment_time(at)}"
}

// The report that put a duty in place, its reopening and its hold-up, where it has them.
pub view Remarks(card: Card) {
  if card.placed is some(placed) {
    title = card.subject.definition.title
    <Remark
      lead={if card.standing is :needless { "“{title}” was put in place" } else { "Put in place" }}
      remark={placed}
    />
  }
  if card.reopened is some(reopened) {
    <Remark lead="Reopened" remark={reopened} class="reopened"/>
  }
  if card.holdup is some(holdup) {
    <Remark lead="Held up, as reported" remark={holdup} class="holdup"/>
  }
}

view Remark(lead: Str, remark: SignedNote, ...div) {
  <div class="remark typed" ...>
    <p class="muted">"{lead} by {remark.author}, " <RelativeTime at={remark.at} is_past={true}/></p>
    if not remark.note.is_blank() { <p>{remark.note}</p> }
  </div>
}
