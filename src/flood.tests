// The daily limit on reports. The log is kept for good, in memory that every district shares.
import calls { Seen }
import random
import sim
import server/scenarios { move_clock }
import ../share/standing { Action }
import ./boards
import ./history
import ./main { play }
import ./reports
import ./sample { Sample, set_up }

with scenarios

// The number of levels and reports in Idukki's log, and the number of acknowledgements.
fn log_size(sample: Sample) -> (Int, Int) {
  var size = 0, heard = 0, before: Text? = none
  loop {
    page = sample.office.send(Server.history.page(sample.idukki, before))
    size += page.lines.count(line => line.event is not :acknowledged)
    heard += page.lines.count(line => line.event is :acknowledged)
    before = page.next else return (size, heard)
  }
}

test "an officer can't fill the log by saying the same hold-up again and again" {
  play(() => {
    sample = set_up()
    sample.set_level(:yellow)
    for _ in 0..60 {
      _ = sample.ann.post_call(sample.report(:hold_up, "desk", "No staff"))
    }

    expect log_size(sample) == (1 + 50, 1)
  })
}

test "whatever an officer presses, the log grows only so far, and tasks get done" (seed: sim.Seed) {
  set_time_limit(10m)
  play(() => {
    sample = set_up()
    var rng = random.new(seed), levels_set = 0
    for _ in 0..100 {
      board = sample.ann.send(Server.boards.one(sample.idukki))
      card = board.cards[0]
      if card.actions.is_empty() or rng.below(20) == 0 {
        sample.set_level(if board.alert.level is :green { :yellow } else { :green })
        levels_set += 1
        continue
      }

      action = card.actions[rng.below(card.actions.size)]
      reply = sample.ann.post_call(
        Server.reports.make(Seen.of(card.subject), action, board.report_acknowledges, "Rain")
      )
      if card.standing.is_task and action is not :hold_up { expect reply.status() == 200 }
    }

    // Each level has its own entry, and may bring a task. So may the fiftieth report.
    (size, heard) = log_size(sample)
    expect size <= 50 + 1 + 2 * levels_set and heard <= levels_set
  })
}

test "the limit is for one duty in one district, and ends with the day" {
  play(() => {
    sample = set_up()
    sample.set_level(:orange)
    for _ in 0..50 { sample.ann.send(sample.report(:hold_up, "desk", "No staff")) }
    expect sample.ann.send(sample.report(:hold_up, "desk", "No phone")) fails e
      and e.message == "This duty has had 50 reports today. Try again tomorrow."

    sample.ann.send(sample.report(:hold_up, "boats", "No crew"))
    desk = sample.bo.send(Server.boards.one(sample.kollam)).cards[0].subject
    sample.bo.send(Server.reports.make(Seen.of(desk), :put_in_place, none, ""))
    move_clock(15h)
    sample.ann.send(sample.report(:hold_up, "desk", "No phone"))
  })
}

test "the limit refuses neither answer to a check" {
  play(() => {
    sample = set_up()
    sample.set_level(:yellow)
    for _ in 0..50 { sample.ann.send(sample.report(:hold_up, "desk", "No staff")) }
    sample.ann.send(sample.report(:put_in_place, "desk"))
    sample.office.send(sample.report(:reopen, "desk", "Nobody answers"))
    sample.set_level(:green)
    sample.ann.send(sample.report(each(:put_in_place, :not_running), "desk"))
    expect sample.things(:to_check).is_empty() and log_size(sample) == (2 + 53, 2)
  })
}

test "two days of hourly hold-ups, with the level up and down every six hours, are all taken" {
  play(() => {
    sample = set_up()
    for _ in 0..8 {
      sample.set_level(:yellow)
      for action in [Action.put_in_place, :stand_down] {
        for _ in 0..3 {
          sample.ann.send(sample.report(:hold_up, "desk", "No staff"))
          move_clock(1h)
        }

        sample.ann.send(sample.report(action, "desk"))
        sample.set_level(:green)
      }
    }
  })
}
