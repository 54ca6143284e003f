// One district's board, where its officers work from.
import icons { Icon }
import locale
import ../../share/standing { is_shelved, Standing }
import ../../src/boards { Board, Card, NoticeId }
import ../../src/districts { NamedDistrict }
import ../../src/rosters { Roster }
import ./district_forms { DistrictMenu }
import ./duty_card { day_and_time, DutyCard, Intent }
import ./layout { Shell }
import ./level_dialog { LevelDialog }
import ./level_views { LevelSteps }
import ./notice_panel { Acknowledged, Waiting }
import ./report_dialog { ReportDialog }

view BoardScreen(id: Text) at "/districts/{id}" in Shell {
  live board = await Server.boards.one(id)
  live rosters = await Server.rosters.list()

  <DistrictBoard board={@board} rosters={@rosters}/>
}

// A report's form, and the notice that was waiting when it was opened.
data OpenForm { intent: Intent, hidden_notice: NoticeId? }

pub view DistrictBoard(board: Board, rosters: List<Roster>) {
  // The dialog is kept here, so that it stays open if its card moves to another column.
  var open_form: OpenForm? = none
  var is_setting_level = false
  live shelved = board.cards.filter(card => is_shelved(card.standing, card.is_retired))
  live in_lanes = board.cards.filter(card => not is_shelved(card.standing, card.is_retired))
  live waiting: NoticeId? = if board.hearing is :waiting(latest, _, _) { latest } else { none }

  fn begin_report(intent: Intent) { @open_form = OpenForm { intent, hidden_notice: @waiting } }

  <title>"{board.alert.name}: {board.alert.level.label}"</title>
  <header>
    <hgroup>
      <h1>{board.alert.name}</h1>
      for roster in rosters if roster.district_id == board.alert.district_id {
        <Officers roster={roster}/>
      }
    </hgroup>
    <a class="button" href="/districts/{board.alert.district_id}/log">
      <Icon name={icons.scroll_text}/>"Log"
    </a>
    if board.may_manage {
      <button class="primary" on.click={@is_setting_level = true}>"Change level"</button>
      <DistrictMenu
        district={NamedDistrict { id: board.alert.district_id, name: board.alert.name }}
      />
    }
  </header>

  // "Acknowledge" forgets its notice when `Waiting` stops being drawn. That's once the wait has
  // ended and no form hides it, since behind a form, one wait that follows another looks like the
  // same.
  if (@waiting else @open_form?.hidden_notice) is some(notice) {
    <Waiting board={board} latest={notice}/>
  }
  <Acknowledged board={board}/>
  <Banner board={board}/>
  <div class="lanes">
    for standing in Standing.all {
      cards = @in_lanes.filter(card => card.standing == standing)
      if standing is :to_check and cards.is_empty() { continue }
      <Lane standing={standing} cards={cards} on.report={begin_report(value)}/>
    }
    if not @shelved.is_empty() {
      <RetiredGroup cards={@shelved} on.report={begin_report(value)}/>
    }
  </div>
  if @is_setting_level {
    <LevelDialog targets={[board.alert]} on.close={@is_setting_level = false}/>
  }
  if @open_form is some(OpenForm { intent, .. }) {
    current: read Card? =
      board.cards.first_where(card => card.subject.duty_id == intent.card.subject.duty_id)
    <ReportDialog
      card={current else intent.card}
      action={intent.action}
      alert={board.alert}
      notice={board.report_acknowledges}
      on.close={@open_form = none}
    />
  }
}

view Officers(roster: Roster) {
  <p>
    if not roster.joined.is_empty() {
      "Posted here: {locale.list(roster.joined)}"
    } else if roster.invited.is_empty() {
      "No officer is posted here."
    } else {
      "No officer has joined yet."
    }
  </p>
  if not roster.invited.is_empty() { <p>"Invited: {locale.list(roster.invited)}"</p> }
}

view Banner(board: Board) {
  live alert = board.alert
  live in_place = board.cards.count(card => card.standing is :in_place)
  live required = @in_place + board.cards.count(card => card.standing is :missing)

  <div class="banner level-{@alert.level.name}">
    <LevelSteps level={@alert.level}/>
    <div class="headline">
      <h2 aria-live="polite">"{@alert.level.label}: {@alert.level.meaning}"</h2>
      <p class="since">"At this level since {day_and_time(@alert.since)}"</p>
      if not @alert.advisory.is_blank() { <p class="advisory typed">{@alert.advisory}</p> }
    </div>
    <p class="readiness">
      if @required == 0 {
        "Nothing is required"
      } else {
        <b>"{@in_place} of {@required}"</b> " required in place"
      }
    </p>
  </div>
}

// A lane's heading, what's in it, and what it says when it's empty.
table lane_words(standing: Standing) -> (Str, Str, Str) {
  :missing      => ("Step up", "Required, and not yet in place", "Nothing is missing.")
  :needless     => ("Stand down", "In place, and no longer required", "Nothing to wind down.")
  :to_check     => ("Please check", "Reopened, and not required now. Is it running?", "")
  :in_place     => ("Keep running", "Required, and in place", "Nothing to keep running.")
  :not_required => ("If the level rises", "Not required now", "There are no further duties.")
}

view Lane(standing: Standing, cards: List<Card>, on.report: Intent) {
  (heading, meaning, when_empty) = lane_words(standing)

  <section class="lane is-{standing.name}" class.across={not standing.is_task}>
    <div class="lane-head">
      <h2>{heading} " " <span class="count">"{cards.size}"</span></h2>
      <p class="muted">{meaning}</p>
    </div>
    if cards.is_empty() { <p class="empty">{when_empty}</p> }
    for card in cards.sorted_by(it => it.due_at else Moment.epoch()) key card.subject.duty_id {
      <DutyCard card={card} on.report={on.report(value)}/>
    }
  </section>
}

view RetiredGroup(cards: List<Card>, on.report: Intent) {
  <details class="retired">
    <summary>"Retired " <span class="muted">"{cards.size}"</span></summary>
    <p class="muted">"No longer asked for. If one was put in place anyway, report it here."</p>
    <div class="lane across">
      for card in cards key card.subject.duty_id {
        <DutyCard card={card} on.report={on.report(value)}/>
      }
    </div>
  </details>
}
