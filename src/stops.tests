// A press that's stopped, because someone else got there first, says what has changed.
import calls { Seen }
import test_tabs { BrowserTab, css }
import server/scenarios { TestClient, wait }
import ../share/levels { Level }
import ./alerts { Alert }
import ./boards
import ./districts
import ./mailing { camps }
import ./main { play }
import ./overview
import ./people { invited }
import ./sample { Monsoon, set_up_monsoon }

with scenarios

const placed_note = "Where it is, and who to call (optional)"

// Every district's, in the order of their names.
fn alerts_of(client: TestClient) -> List<Alert> {
  :state(summaries) = client.send(Server.overview.home()) else panic("not the state")
  summaries.map(it => it.alert)
}

fn set_level(client: TestClient, name: Str, level: Level, advisory: Str = "") {
  seen = alerts_of(client).filter(it => it.name == name)
  client.send(Server.alerts.set_level(Seen.of(seen), level, advisory))
}

fn is_in_sight(tab: BrowserTab, target: Str) -> Bool {
  (box, dialog) = (tab.bounding_box(target), tab.bounding_box(css("dialog[open]")))
  dialog.y <= box.y and box.y + box.height <= dialog.y + dialog.height
}

test "case 1: a stopped level names the districts that have changed, in plain sight"
    with test_tabs {
  set_time_limit(2m)
  play(() => {
    office = set_up_monsoon().sample.office
    others = "Alappuzha Ernakulam Kannur Kasaragod Kottayam Kozhikode Malappuram Palakkad "
      + "Pathanamthitta Thiruvananthapuram Thrissur"
    office.send(Server.districts.add(others.replace(" ", "\n")))
    office.send(Server.alerts.set_level(Seen.of(alerts_of(office)), :yellow, ""))
    meera = invited("meera", :coordinator).0
    tab = office.open_tab("/")
    tab.resize(1280, 800)
    tab.click(css("thead input"))
    tab.click("Change level of 14 districts")
    tab.click("Green")

    set_level(meera, "Wayanad", :red, "Landslide")
    set_level(meera, "Kollam", :orange)
    before = alerts_of(office)
    wait(5s)
    tab.click("Set to Green")
    expect alerts_of(office) == before
    expect tab.texts(css(".stop li")) == ["Wayanad Red “Landslide”", "Kollam Orange No advisory"]
    expect is_in_sight(tab, css(".stop"))

    tab.click("Set to Green")
    expect alerts_of(office).map(it => it.level) == List.filled(14, Level.green)
  })
}

test "case 2: a stopped report shows the reopening, and keeps what was typed" with test_tabs {
  play(() => {
    Monsoon { sample, cy, .. } = set_up_monsoon()
    sample.set_level(:red)
    tab = sample.ann.open_tab("/")
    tab.click("Put in place: {camps}")
    tab.type(placed_note, "At the school")
    tab.set_network(each(:ok, :hold_streams))
    cy.send(sample.report(:put_in_place, camps))
    sample.office.send(sample.report(:reopen, camps, "Gates were locked"))
    wait(5s)
    tab.click("Mark as in place")
    expect sample.card(camps).standing is :missing and tab.value(placed_note) == "At the school"
    expect tab.texts(css(".stop .standing")) == ["Missing"]
    expect tab.texts(css(".stop .remark p"))
      == ["Reopened by State coordinator, now", "Gates were locked"]

    tab.click("Mark as in place")
    expect sample.card(camps).placed?.note == "At the school"
  })
}
