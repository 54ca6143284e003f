// Two people act at once, each from a screen that was drawn before either did. The replies, the
// board and the log have to be what the model gives for one order or the other. Each seed runs the
// server's tasks in a different order.
import sim
import tasks
import server/scenarios
import ./main { play }
import ./model { Model, Shown, Signed, Step, Place }
import ./seasons { Season }

with scenarios

data Outcome { statuses: List<Int>, cards: List<Shown>, log: List<(Place, Text, Signed)> }

fn in_turn(before: Model, racers: [Step], first: Int) -> Outcome {
  var after = copy before, statuses: List<Int> = [0, 0]
  for i in [first, 1 - first] {
    var next = copy after
    if not next.apply(racers[i], saw_notice: after.notices_given == before.notices_given) {
      statuses[i] = if racers[i] is :acknowledge(_, _) { 400 } else { 403 }
    } else if racers.all(step => step is :report(_, _, _, _, _)) and statuses[first] == 200 {
      statuses[i] = 400  // Its screen didn't show the other report.
    } else {
      statuses[i] = 200
      after = next
    }
  }

  Outcome { statuses, cards: after.cards(:idukki), log: after.log }
}

// Ann is posted to Idukki, which is at Green, and the desk is a duty at Yellow. Then come `steps`.
fn race(steps: [Step], racers: [Step]) {
  play(() => {
    var season = Season([:ann])
    season.play(:post(:ann, :idukki))
    season.play(:define(:desk, :yellow, 1, "Start"))
    for step in steps { season.play(step) }

    requests = racers.map(step => season.request(step))
    replies = simulate(only: [], () => tasks.map_index(2, i => requests[i].send()))
    outcome = Outcome {
      statuses: replies.map(reply => reply.status()),
      cards: season.cards(:idukki),
      log: season.log(:idukki),
    }

    expect outcome == in_turn(season.model, racers, first: 0)
      or outcome == in_turn(season.model, racers, first: 1)
  })
}

const put_in_place: Step = :report(:ann, :idukki, :desk, :put_in_place, "")
const stand_down: Step = :report(:ann, :idukki, :desk, :stand_down, "")
const reopen: Step = :report(:office, :idukki, :desk, :reopen, "Nobody answers")
const not_running: Step = :report(:ann, :idukki, :desk, :not_running, "")
const rise: Step = :set_level([:idukki], :yellow, "")
const fall: Step = :set_level([:idukki], :green, "")

test "a stand-down races a rise" (_seed: sim.Seed) { race([put_in_place], [stand_down, rise]) }

test "a stand-down races its duty's being restored" (_seed: sim.Seed) {
  race([rise, put_in_place, :set_retired(:desk, true)], [stand_down, :set_retired(:desk, false)])
}

test "a stand-down races its duty's move to a lower level" (_seed: sim.Seed) {
  race([put_in_place], [stand_down, :define(:desk, :green, 1, "Start")])
}

test "a stand-down races its officer's move" (_seed: sim.Seed) {
  race([put_in_place], [stand_down, :post(:ann, :kollam)])
}

test "a report races a fall" (_seed: sim.Seed) { race([rise], [put_in_place, fall]) }

test "a report races the button" (_seed: sim.Seed) {
  race([rise], [put_in_place, :acknowledge(:ann, :idukki)])
}

test "a hold-up races the end of its task" (_seed: sim.Seed) {
  race([rise], [:report(:ann, :idukki, :desk, :hold_up, "No crew"), each(fall, put_in_place)])
}

test "a reopening races a fall" (_seed: sim.Seed) { race([rise, put_in_place], [reopen, fall]) }

test "an answer to a check races a rise, or the other answer" (_seed: sim.Seed) {
  race([rise, put_in_place, reopen, fall], [not_running, each(rise, put_in_place)])
}
