// A press that's stopped, because someone else got there first, says what has changed.
import calls { Edit, Seen }
import random
import sim
import test_tabs { css, in_row }
import server/scenarios { wait }
import ../share/levels { Level }
import ./account { signed_in }
import ./alerts { Alert }
import ./chance { pick }
import ./dialogs { is_in_sight, press_overtaken }
import ./districts { NamedDistrict }
import ./main { play }
import ./people { invited }
import ./sample { Sample, camps, desk, set_up, set_up_monsoon }

with scenarios

const placed_note = "Where it is, and who to call (optional)"

test "a coordinator is stopped once if another has just changed the level" with test_tabs {
  play(() => {
    sample = set_up()
    tab = sample.office.open_tab("/districts/{sample.idukki}")
    tab.click("Change level")
    tab.click("Yellow")
    sample.set_level(:red)
    wait(5s)
    tab.click("Set to Yellow")
    expect tab.has_text(css("dialog"), "changed") and sample.board().alert.level is :red
    tab.click("Set to Yellow")
    expect sample.board().alert.level is :yellow
  })
}

test "a coordinator who is stopped by another's advisory is shown it" with test_tabs {
  play(() => {
    sample = set_up()
    sample.set_level(:red, "Heavy rain")
    tab = sample.office.open_tab("/")
    tab.click("Change level of Idukki")
    sample.set_level(:red, "Dam opens at noon")
    wait(5s)
    tab.click("Set to Red")
    expect tab.has_text(css("dialog"), "changed")
    expect tab.has_text(css("dialog"), "Dam opens at noon")
  })
}

test "a stopped level names the districts that have changed, in plain sight" with test_tabs {
  set_time_limit(2m)
  play(() => {
    sample = set_up_monsoon()
    others = "Alappuzha Ernakulam Kannur Kasaragod Kottayam Kozhikode Malappuram Palakkad "
      + "Pathanamthitta Thiruvananthapuram Thrissur"
    sample.office.send(Server.districts.add(others.replace(" ", "\n")))
    sample.set_level(:yellow, of: sample.alerts().map(it => Text(it.name)))
    meera = Sample { ..sample, office: invited("meera", :coordinator).0 }
    tab = sample.office.open_tab("/")
    tab.resize(1280, 800)
    tab.click(css("thead input"))
    tab.click("Change level of 14 districts")
    tab.click("Green")

    meera.set_level(:red, "Landslide", of: ["Wayanad"])
    meera.set_level(:orange, of: ["Kollam"])
    before = sample.alerts()
    wait(5s)
    tab.click("Set to Green")
    expect sample.alerts() == before
    expect tab.texts(css(".stop li")) == ["Wayanad Red “Landslide”", "Kollam Orange No advisory"]
    expect is_in_sight(tab, css(".stop"))

    tab.click("Set to Green")
    expect sample.alerts().map(it => it.level) == List.filled(14, Level.green)
  })
}

test "an officer is stopped once if a colleague has just reported on the same duty" with test_tabs {
  play(() => {
    sample = set_up()
    (cy, _) = invited("cy", district_id: sample.idukki)
    sample.set_level(:orange)
    tab = sample.ann.open_tab("/districts/{sample.idukki}")
    tab.click("Report a hold-up: Start boats")
    tab.type("What's holding it up?", "No diesel")
    cy.send(sample.report(:hold_up, "boats", "The bridge is down"))
    wait(5s)
    tab.click("Tell the coordinator")
    expect tab.has_text(css("dialog"), "changed")
      and tab.has_text(css("dialog"), "The bridge is down")
    tab.click("Tell the coordinator")
    expect sample.card("boats").holdup?.note == "No diesel"
  })
}

test "a stopped report shows the reopening, and keeps what was typed" with test_tabs {
  play(() => {
    (sample, cy) = (set_up_monsoon(), signed_in("cy"))
    sample.set_level(:red)
    tab = sample.ann.open_tab("/")
    tab.click("Put in place: {camps}")
    tab.type(placed_note, "At the school")
    press_overtaken(tab, is_on_its_way: each(false, true), () => {
      cy.send(sample.report(:put_in_place, camps))
      sample.office.send(sample.report(:reopen, camps, "Gates were locked"))
    })

    expect sample.card(camps).standing is :missing and tab.value(placed_note) == "At the school"
    expect tab.texts(css(".stop .standing")) == ["Missing"]
    expect tab.texts(css(".stop .remark p"))
      == ["Reopened by State coordinator, now", "Gates were locked"]

    tab.click("Mark as in place")
    expect sample.card(camps).placed?.note == "At the school"
  })
}

// Returns what a confirmed press will then be told. The page stops it if it has had the change, and
// otherwise the server does.
fn let_page_catch_up_or_not() -> Text {
  if each(false, true) { return "this has changed since you saw it" }
  wait(5s)
  "this has changed since you opened it"
}

test "retiring a duty is stopped once by a colleague's edit, and not by one's own" with test_tabs {
  play(() => {
    sample = set_up_monsoon()
    meera = Sample { ..sample, office: invited("meera", :coordinator).0 }
    tab = sample.office.open_tab("/playbook")
    tab.click("Retire {desk}")
    meera.edit_duty(desk, it => { it.hours_allowed = 2 })
    has_changed = let_page_catch_up_or_not()
    tab.click("Retire")
    expect tab.screen().contains(has_changed) and not sample.duty(desk).is_retired
    wait(1s)
    for step in ["Retire {desk}", "Retire"] { tab.click(step) }
    expect sample.duty(desk).is_retired

    tab.click("Edit {camps}")
    tab.type("Hours allowed", "2")
    for step in ["Save", "Retire {camps}", "Retire"] { tab.click(step) }
    expect sample.duty(camps).is_retired
  })
}

test "removing a district is stopped once if a colleague renames it" with test_tabs {
  play(() => {
    (office, meera) = (set_up_monsoon().office, invited("meera", :coordinator).0)
    wayanad = office.send(Server.districts.list())[2]
    tab = office.open_tab("/districts/{wayanad.id}")
    for step in ["More", "Remove district"] { tab.click(step) }
    _ = meera.send(Server.districts.rename(wayanad.id, Edit.of("Wayanad", "Kalpetta")))
    has_changed = let_page_catch_up_or_not()
    tab.click("Remove")
    expect tab.screen().contains(has_changed)
    expect office.send(Server.districts.list()).map(it => it.name)
      == ["Idukki", "Kalpetta", "Kollam"]
    wait(1s)
    for step in ["More", "Remove district", "Remove"] { tab.click(step) }
    expect office.send(Server.districts.list()).map(it => it.name) == ["Idukki", "Kollam"]
  })
}

// Returns the district's id. It may be left as it was before an earlier change.
fn change_a_district(edit rng: random.Rng, sample: Sample, new_name: Str) -> Text {
  Alert { district_id, name, level, advisory, .. } = pick(edit rng, sample.alerts())
  if name == "Mistake" {
    sample.office.send(Server.districts.remove(Seen.of(NamedDistrict { id: district_id, name })))
  } else if rng.below(6) == 0 {
    _ = sample.office.send(Server.districts.rename(district_id, Edit.of(name, Text(new_name))))
  } else if rng.below(2) == 0 {
    sample.set_level(level, if advisory == "" { "Landslide" } else { "" }, of: [name])
  } else {
    sample.set_level(pick(edit rng, Level.all.filter(it => it != level)), advisory, of: [name])
  }

  district_id
}

// What a stop has to say of the districts that were in `opened`, and whose ids are in `changed`.
fn changes_to(opened: [Alert], changed: [Text], present: [Alert]) -> List<Text> {
  var lines = List<Text>()
  for level in [Level.red, :orange, :yellow, :green] {
    for now in present.filter(it => it.level == level and changed.has(it.district_id)) {
      was = opened.first_where(it => it.district_id == now.district_id) else continue
      name = if was.name == now.name { Text(now.name) } else { "{now.name} (was {was.name})" }
      advisory = if now.advisory == "" { "No advisory" } else { "“{now.advisory}”" }
      lines.push("{name} {level.label} {advisory}")
    }
  }

  gone = opened.filter(was => not present.any(it => it.district_id == was.district_id))
  lines + gone.map(was => "{was.name} has been removed.")
}

test "whatever stops a level, the stop names each district that has changed, and no other" (
  seed: sim.Seed,
) with test_tabs {
  set_time_limit(10m)
  play(() => {
    var rng = random.new(seed)
    sample = set_up_monsoon()
    sample.office.send(Server.districts.add("Mistake"))
    opened = sample.alerts().filter(it => it.name != "Kollam")
    tab = sample.office.open_tab("/")
    tab.click(css("thead input"))
    tab.click(in_row("Kollam", css("input")))
    tab.click("Change level of 3 districts")
    tab.click("Yellow")

    var changed = List<Text>()
    for round in 0..5 {
      var is_overtaken = false, present = List<Alert>()
      press_overtaken(tab, is_on_its_way: rng.below(2) == 0, () => {
        for turn in 0..if round == 4 { 0 } else { 1 + rng.below(3) } {
          id = change_a_district(edit rng, sample, new_name: "No. {round}{turn}")
          changed.push(id)
          if opened.any(it => it.district_id == id) { is_overtaken = true }
        }

        present = sample.alerts()
      })

      if not is_overtaken { break }
      expect sample.alerts() == present
      expect tab.texts(css(".stop li")) == changes_to(opened, changed, present)
    }

    for now in sample.alerts() {
      if opened.any(it => it.district_id == now.district_id) { expect now.level is :yellow }
    }
  })
}
