// A report's form can stay open while others change its duty.
import random
import sim
import test_tabs { BrowserTab, css }
import server/scenarios { becomes_true, wait }
import ../share/levels { Level }
import ../share/standing { Action, Standing }
import ./account { signed_in }
import ./chance { pick }
import ./dialogs { press_overtaken }
import ./main { play }
import ./model { Model, Person, Plan, Step, Thing }
import ./sample { camps, clear_typo, see_everyone_home, set_up, set_up_monsoon, typo }
import ./seasons { Season }

with scenarios

test "an officer who is standing a measure down is stopped if the level rises" with test_tabs {
  play(() => {
    sample = set_up()
    sample.ann.send(sample.report(:put_in_place, "boats"))
    tab = sample.ann.open_tab("/districts/{sample.idukki}")
    tab.click("Stand down: Start boats")
    sample.set_level(:red)
    expect becomes_true(10s, () => tab.has_text(css("dialog"), "has become required again"))
    wait(1s)
    tab.click("Mark as stood down")
    expect tab.is_visible("That's required now, so it has to stay in place.")
    expect sample.things(:in_place) == ["boats"]
  })
}

test "an open form stops saying to close the camps once they're required and missing"
    with test_tabs {
  play(() => {
    (sample, cy) = (set_up_monsoon(), signed_in("cy"))
    sample.set_level(:red)
    sample.ann.send(sample.report(:put_in_place, camps))
    sample.set_level(:orange)
    tab = sample.ann.open_tab("/")
    tab.click("Stand down: {camps}")
    if each(false, true) {
      cy.send(sample.report(:stand_down, camps))
      sample.set_level(:red)
    } else {
      sample.set_level(:red)
      sample.office.send(sample.report(:reopen, camps, "Gates were locked"))
    }

    before = sample.card(camps)
    for _ in 0..3 {
      wait(3s)
      expect tab.has_text(css("dialog"), "Stop: this has become required again.")
      for undoing in ["Close the relief camps", see_everyone_home] {
        expect not tab.has_text(css("dialog"), undoing)
      }

      tab.click("Mark as stood down")
      expect sample.card(camps) == before
    }
  })
}

test "an open form doesn't say to close the camps once a colleague has cleared them"
    with test_tabs {
  play(() => {
    sample = set_up_monsoon()
    sample.mend_typo()
    sample.retire(typo)
    tab = sample.ann.open_tab("/")
    tab.click("Stand down: {typo}")
    sample.ann.send(sample.report(:stand_down, typo))
    wait(3s)
    expect tab.texts(css("dialog h2")) == [clear_typo]
    expect not tab.has_text(css("dialog"), see_everyone_home)
  })
}

// The seasons below open every kind of form, change things behind it, and compare what it says with
// the model in model.tests.

// Returns a step that the model accepts, and that changes something.
fn choose_change(edit rng: random.Rng, model: Model, thing: Thing) -> Step {
  loop {
    note: Text = pick(edit rng, ["", "Rain", "No crew"])
    level: Level = pick(edit rng, [:green, :yellow])
    step: Step = match rng.below(24) {
      0..4 => :set_level([:idukki], level, note)
      4 => :set_retired(thing, rng.below(3) == 0)
      5 => :define(
        thing,
        pick(edit rng, [:yellow, level]),
        1 + rng.below(2),
        model.plan(thing).verb,
      )
      else =>
        :report(pick(edit rng, [:cy, :office]), :idukki, thing, pick(edit rng, Action.all), note)
    }

    var after = copy model
    if after.apply(step) and after != model { return step }
  }
}

// Ann and Cy are posted to Idukki, which is at Green, and the desk is a duty at Yellow.
fn set_up_season(verb: Text) -> Season {
  var season = Season([:ann, :cy])
  for officer in [Person.ann, :cy] { season.play(:post(officer, :idukki)) }
  season.play(:define(:desk, :yellow, 1, verb))
  season
}

data Form { person: Person, action: Action, tab: BrowserTab }

// Opens one of the forms that the desk's card offers to anyone.
fn open_form(edit rng: random.Rng, season: Season) -> Form {
  model = season.model
  standing = model.standing(:idukki, :desk)
  person: Person = if standing == "in_place" { :office } else { :ann }
  action = pick(edit rng, Action.all.filter(it => model.offers(person, :idukki, :desk, it)))
  tab = season.client(person).open_tab("/districts/{season.id(:idukki)}")
  if tab.count(css("summary")) > 0 { tab.click(css("summary")) }
  label = if standing == "to_check" and action is :put_in_place {
    "It's running"
  } else {
    action.label
  }

  tab.click("{label}: {model.title(:desk)}")
  Form { person, action, tab }
}

// Each line of the report, the reopening and the hold-up that the desk's card has, without its
// time.
fn remarks(model: Model) -> List<Text> {
  card = model.cards(:idukki).first_where(it => it.title == model.title(:desk)) else panic("none")
  placed = if card.standing == "needless" {
    "“{card.title}” was put in place"
  } else {
    "Put in place"
  }

  var lines = List<Text>()
  for (lead, remark) in [
    (placed, card.placed),
    ("Reopened", card.reopened),
    ("Held up, as reported", card.holdup),
  ] {
    signed = remark else continue
    lines.push("{lead} by {signed.author}")
    if signed.note != "" { lines.push(signed.note) }
  }

  lines
}

test "whatever stops a report, its form says how the duty stands, with all that its card shows" (
  seed: sim.Seed,
) with test_tabs {
  set_time_limit(10m)
  play(() => {
    var season = set_up_season("Start"), rng = random.new(seed)
    for _ in 0..8 {
      Form { person, action, tab } = open_form(edit rng, season)
      tab.type(css("dialog textarea"), "Typed")
      at_opening = copy season.model
      var is_overtaken = false
      press_overtaken(tab, is_on_its_way: rng.below(2) == 0, () => {
        for _ in 0..1 + rng.below(3) {
          step = choose_change(edit rng, season.model, :desk)
          season.play(step)
          if step is :report(_, _, _, _, _) { is_overtaken = true }
        }
      })

      is_edited = Plan { ..season.model.plan(:desk), is_retired: false }
        != Plan { ..at_opening.plan(:desk), is_retired: false }
      is_offered = season.model.offers(person, :idukki, :desk, action)
      if is_overtaken or is_edited or not is_offered {
        standing = Standing.from_name(season.model.standing(:idukki, :desk)) else panic("none")
        expect tab.texts(css(".stop .standing")) == [standing.label]
        expect tab.texts(css(".stop .remark p")).map(line => Text(line.cut_text(", now").0))
          == remarks(season.model)
        expect tab.has_text(css(".stop"), "has been edited") == is_edited
        expect tab.value(css("dialog textarea")) == "Typed"
        expect season.cards(:idukki) == season.model.cards(:idukki)
        wait(1s)
        tab.click(css("dialog .primary"))
      }

      saw_notice = season.model.mails == at_opening.mails  // Only Idukki's notices are mailed.
      _ = season.model.apply(
        :report(person, :idukki, :desk, action, "Typed"),
        saw_notice: saw_notice,
      )
      expect season.cards(:idukki) == season.model.cards(:idukki)
      tab.close()
      wait(1s)
    }

    expect season.log(:idukki) == season.model.log
  })
}

// The boats share the desk's wind-down title.
test "whatever happens behind a form, it never says to undo what's required" (seed: sim.Seed)
    with test_tabs {
  set_time_limit(10m)
  play(() => {
    var season = set_up_season("Ready"), rng = random.new(seed)
    season.play(:define(:boats, :yellow, 1, "ready"))
    for _ in 0..6 {
      Form { action, tab, .. } = open_form(edit rng, season)
      for _ in 0..5 {
        thing = pick(edit rng, [Thing.desk, :desk, :desk, :boats])
        season.play(choose_change(edit rng, season.model, thing))
        wait(1s)
        check_words(tab, action, season.model)
      }

      tab.close()
    }
  })
}

fn check_words(tab: BrowserTab, action: Action, model: Model) {
  standing = model.standing(:idukki, :desk)
  is_required = standing is "missing" | "in_place"
  is_wind_down = match action {
    :stand_down => not is_required
    :hold_up => standing == "needless"
    else => false
  }

  expect tab.texts(css("dialog h2"))
    == [if is_wind_down { model.wind_down(:idukki, :desk) } else { model.title(:desk) }]
  expect tab.has_text(css("dialog"), "How to end")
    == (is_wind_down and model.clearing_title(:idukki, :desk) is none)
  expect tab.has_text(css("dialog"), "Stop: this has become required again.")
    == (is_required and action is :stand_down | :not_running)
}
