// What has happened in a district, as for a handover between shifts.
import icons { Icon }
import locale
import ../../src/history { Line }
import ./layout { Shell }
import ./level_views { LevelChip }

view LogScreen(id: Text, before: Text? = none) at "/districts/{id}/log" in Shell {
  live log = await Server.history.page(id, before)

  <title>"{@log.district}: log"</title>
  <header>
    <hgroup>
      <h1>"{@log.district}: log"</h1>
      <p>"Every change of level, report and acknowledgement, newest first."</p>
    </hgroup>
    <a class="button" href="/districts/{id}"><Icon name={icons.arrow_left}/>"Back to the board"</a>
  </header>
  if @log.lines.is_empty() { <p class="empty">"Nothing has happened here yet."</p> }
  <ol class="log">
    for line in @log.lines {
      <li>
        <span class="muted">{locale.date_time(line.at)}</span>
        <div>
          <div class="what typed"><Headline line={line}/></div>
          if not line.note.is_blank() { <div class="note typed">{line.note}</div> }
        </div>
        <span class="author muted typed">{line.author}</span>
      </li>
    }
  </ol>
  <nav class="row" aria-label="Pages">
    if before is not none { <a href="/districts/{id}/log">"Newest"</a> }
    if @log.next is some(next) {
      <a class="end" href="/districts/{id}/log?before={next}">"Older"</a>
    }
  </nav>
}

view Headline(line: Line) {
  match line.event {
    :level_set(was, now) => {
      if was == now {
        "New advisory at "
      } else if now.includes(was) {
        "Raised from {was.label} to "
      } else {
        "Lowered from {was.label} to "
      }
      <LevelChip level={now}/>
    }
    :reported(:hold_up, duty) if line.note.is_blank() => "No longer held up: {duty}"
    :reported(action, duty) => "{action.past}: {duty}"
    :acknowledged => "Acknowledged the latest notice"
  }
}
