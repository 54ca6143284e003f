// A request can arrive long after its screen was drawn. These seasons keep to one duty and few
// choices, so that things often come back to how they were.
import random
import sim
import server/scenarios { Call }
import ../share/standing { Action }
import ./chance { pick }
import ./main { play }
import ./model { Model, Person, Step }
import ./seasons { Season }

with scenarios

// What a decision is about. Any report is about all that has been said of the duty there.
type Topic = alert | duty | reports

fn topic_of(step: Step) -> Topic {
  match step {
    :set_level(_, _, _) => :alert
    :set_retired(_, _) | :define(_, _, _, _) => :duty
    else => :reports
  }
}

// Returns a step that the model accepts, and that changes something.
fn choose_change(edit rng: random.Rng, model: Model) -> Step {
  loop {
    note: Text = pick(edit rng, ["", "Rain"])
    person = pick(edit rng, [Person.ann, :cy, :office])
    step: Step = match rng.below(12) {
      0 | 1 => :set_level([:idukki], pick(edit rng, [:green, :yellow]), note)
      2 => :set_retired(:desk, rng.below(2) == 0)
      3 => :define(:desk, pick(edit rng, [:green, :yellow]), 1, "Start")
      else => :report(person, :idukki, :desk, pick(edit rng, Action.all), note)
    }

    var after = copy model
    if after.apply(step) and after != model { return step }
  }
}

test "a decision is refused once another has overtaken it, however things stand by then" (
  seed: sim.Seed,
) {
  set_time_limit(10m)
  play(() => {
    var season = Season([:ann, :cy]), rng = random.new(seed)
    for officer in [Person.ann, :cy] { season.play(:post(officer, :idukki)) }
    season.play(:define(:desk, :yellow, 1, "Start"))

    var waiting = List<(Step, Call)>(), overtaken = List<Call>()
    for _ in 0..20 {
      // An edit of a duty isn't a decision. It goes by the wording that it began from.
      late = choose_change(edit rng, season.model)
      if late is not :define(_, _, _, _) { waiting.push((late, season.request(late))) }

      step = choose_change(edit rng, season.model)
      season.play(step)
      for (held, request) in waiting {
        if topic_of(held) == topic_of(step) { overtaken.push(request) }
      }

      waiting.retain(held => topic_of(held.0) != topic_of(step))
      for request in overtaken {
        reply = request.send()
        expect reply.status() == 403 or reply.contains("changed_elsewhere")
      }

      expect season.cards(:idukki) == season.model.cards(:idukki)
    }

    expect season.log(:idukki) == season.model.log
  })
}
