// A press that's stopped, because someone else got there first, says what has changed.
import calls { Edit, Seen }
import random
import sim
import test_tabs { css, in_row }
import server/scenarios { TestClient, wait }
import ../share/levels { Level }
import ./alerts { Alert }
import ./chance { pick }
import ./dialogs { is_in_sight, press_overtaken }
import ./districts { NamedDistrict }
import ./main { play }
import ./overview
import ./people { invited }
import ./sample { Monsoon, camps, set_up_monsoon }

with scenarios

const placed_note = "Where it is, and who to call (optional)"

// Every district's, in the order of their names.
fn alerts_of(client: TestClient) -> List<Alert> {
  :state(summaries) = client.send(Server.overview.home()) else panic("not the state")
  summaries.map(it => it.alert)
}

fn set_level(client: TestClient, name: Str, level: Level, advisory: Str = "") {
  seen = alerts_of(client).filter(it => it.name == name)
  client.send(Server.alerts.set_level(Seen.of(seen), level, advisory))
}

test "case 1: a stopped level names the districts that have changed, in plain sight"
    with test_tabs {
  set_time_limit(2m)
  play(() => {
    office = set_up_monsoon().sample.office
    others = "Alappuzha Ernakulam Kannur Kasaragod Kottayam Kozhikode Malappuram Palakkad "
      + "Pathanamthitta Thiruvananthapuram Thrissur"
    office.send(Server.districts.add(others.replace(" ", "\n")))
    office.send(Server.alerts.set_level(Seen.of(alerts_of(office)), :yellow, ""))
    meera = invited("meera", :coordinator).0
    tab = office.open_tab("/")
    tab.resize(1280, 800)
    tab.click(css("thead input"))
    tab.click("Change level of 14 districts")
    tab.click("Green")

    set_level(meera, "Wayanad", :red, "Landslide")
    set_level(meera, "Kollam", :orange)
    before = alerts_of(office)
    wait(5s)
    tab.click("Set to Green")
    expect alerts_of(office) == before
    expect tab.texts(css(".stop li")) == ["Wayanad Red “Landslide”", "Kollam Orange No advisory"]
    expect is_in_sight(tab, css(".stop"))

    tab.click("Set to Green")
    expect alerts_of(office).map(it => it.level) == List.filled(14, Level.green)
  })
}

test "case 2: a stopped report shows the reopening, and keeps what was typed" with test_tabs {
  play(() => {
    Monsoon { sample, cy, .. } = set_up_monsoon()
    sample.set_level(:red)
    tab = sample.ann.open_tab("/")
    tab.click("Put in place: {camps}")
    tab.type(placed_note, "At the school")
    press_overtaken(tab, is_on_its_way: each(false, true), () => {
      cy.send(sample.report(:put_in_place, camps))
      sample.office.send(sample.report(:reopen, camps, "Gates were locked"))
    })

    expect sample.card(camps).standing is :missing and tab.value(placed_note) == "At the school"
    expect tab.texts(css(".stop .standing")) == ["Missing"]
    expect tab.texts(css(".stop .remark p"))
      == ["Reopened by State coordinator, now", "Gates were locked"]

    tab.click("Mark as in place")
    expect sample.card(camps).placed?.note == "At the school"
  })
}

// Returns the district's id. It may be left as it was before an earlier change.
fn change_a_district(edit rng: random.Rng, office: TestClient, new_name: Str) -> Text {
  Alert { district_id, name, level, advisory, .. } = pick(edit rng, alerts_of(office))
  if name == "Mistake" {
    office.send(Server.districts.remove(Seen.of(NamedDistrict { id: district_id, name })))
  } else if rng.below(6) == 0 {
    _ = office.send(Server.districts.rename(district_id, Edit.of(name, Text(new_name))))
  } else if rng.below(2) == 0 {
    set_level(office, name, level, if advisory == "" { "Landslide" } else { "" })
  } else {
    set_level(office, name, pick(edit rng, Level.all.filter(it => it != level)), advisory)
  }

  district_id
}

// What a stop has to say of the districts that were in `opened`, and whose ids are in `changed`.
fn changes_to(opened: [Alert], changed: [Text], present: [Alert]) -> List<Text> {
  var lines = List<Text>()
  for level in [Level.red, :orange, :yellow, :green] {
    for now in present.filter(it => it.level == level and changed.has(it.district_id)) {
      was = opened.first_where(it => it.district_id == now.district_id) else continue
      name = if was.name == now.name { Text(now.name) } else { "{now.name} (was {was.name})" }
      advisory = if now.advisory == "" { "No advisory" } else { "“{now.advisory}”" }
      lines.push("{name} {level.label} {advisory}")
    }
  }

  gone = opened.filter(was => not present.any(it => it.district_id == was.district_id))
  lines + gone.map(was => "{was.name} has been removed.")
}

test "whatever stops a level, the stop names each district that has changed, and no other" (
  seed: sim.Seed,
) with test_tabs {
  set_time_limit(10m)
  play(() => {
    var rng = random.new(seed)
    office = set_up_monsoon().sample.office
    office.send(Server.districts.add("Mistake"))
    opened = alerts_of(office).filter(it => it.name != "Kollam")
    tab = office.open_tab("/")
    tab.click(css("thead input"))
    tab.click(in_row("Kollam", css("input")))
    tab.click("Change level of 3 districts")
    tab.click("Yellow")

    var changed = List<Text>()
    for round in 0..5 {
      var is_overtaken = false, present = List<Alert>()
      press_overtaken(tab, is_on_its_way: rng.below(2) == 0, () => {
        for turn in 0..if round == 4 { 0 } else { 1 + rng.below(3) } {
          id = change_a_district(edit rng, office, new_name: "No. {round}{turn}")
          changed.push(id)
          if opened.any(it => it.district_id == id) { is_overtaken = true }
        }

        present = alerts_of(office)
      })

      if not is_overtaken { break }
      expect alerts_of(office) == present
      expect tab.texts(css(".stop li")) == changes_to(opened, changed, present)
    }

    for now in alerts_of(office) {
      if opened.any(it => it.district_id == now.district_id) { expect now.level is :yellow }
    }
  })
}
