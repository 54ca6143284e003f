// A wind-down task mustn't undo a duty that's required.
import test_tabs { BrowserTab, css }
import server/scenarios { checkpoint, wait }
import ../share/levels { Level }
import ./inbox { only_mail }
import ./main { play }
import ./playbook
import ./sample { camps, clear_typo, desk, see_everyone_home, set_up_monsoon, typo }

with scenarios

// The wind-down's heading, and whether it has instructions, on its card and on each of its forms.
fn wordings(tab: BrowserTab) -> List<(Text, Bool)> {
  var found: List<(Text, Bool)> = [
    (tab.texts(css(".is-needless h3")).join(" | "), tab.screen().contains(see_everyone_home)),
  ]
  for action in ["Stand down", "Report a hold-up"] {
    tab.click("{action}: {typo}")
    found.push((tab.texts(css("dialog h2"))[0], tab.has_text(css("dialog"), see_everyone_home)))
    tab.click("Cancel")
  }

  found
}

test "mending a typo doesn't tell a district to close its camps" with test_tabs {
  play(() => {
    sample = set_up_monsoon()
    sample.mend_typo()
    since = checkpoint()
    sample.retire(typo)
    [step_up, stand_down, ..] = only_mail("ann", since) else panic("too few parts")
    expect step_up.any(line => line.starts_with("- {camps}, due at"))
    expect stand_down == ["Stand down:", "- {clear_typo}"]
    tasks = sample.office.open_tab("/tasks")
    expect tasks.texts(css("tbody tr > :first-child")).last() == clear_typo

    tab = sample.ann.open_tab("/")
    expect wordings(tab) == List.filled(3, (Text(clear_typo), false))
    if each(false, true) {
      sample.set_level(:orange)
      wait(3s)
      expect wordings(tab) == List.filled(3, (Text("Close the relief camps"), true))
    }

    tab.click("Stand down: {typo}")
    tab.click("Mark as stood down")
    expect sample.things(:needless).is_empty()
  })
}

test "of several required duties that share a wind-down, the first alphabetically is named" {
  play(() => {
    sample = set_up_monsoon()
    sample.mend_typo()
    for (title, level) in [("Open Zonal camps", Level.yellow), ("add more camps", :red)] {
      twin = Definition { level, title, undo_title: "CLOSE THE RELIEF CAMPS " }
      _ = sample.office.send(Server.playbook.add(twin))
    }

    sample.retire(typo)
    for (level, kept) in [(Level.red, "add more camps"), (:orange, "Open Zonal camps")] {
      sample.set_level(level)
      expect sample.card(typo).clearing_title == "Clear “{typo}”, but keep what “{kept}” needs"
    }
  })
}

test "a duty that's reworded to share a wind-down changes its words, and gives no notice"
    with test_tabs {
  play(() => {
    sample = set_up_monsoon()
    sample.set_level(:red)
    sample.ann.send(sample.report(:put_in_place, camps))
    sample.set_level(:orange)
    sample.ann.send(sample.acknowledgement(sample.idukki))
    wait(2s)
    since = checkpoint()
    sample.edit_duty(desk, it => { it.title = "Feed the camps" })
    sample.edit_duty("Feed the camps", it => { it.undo_title = "Close the relief camps" })
    wait(5s)
    expect sample.ann.open_tab("/").texts(css(".is-needless h3"))
      == ["Clear “Open the relief camps”, but keep what “Feed the camps” needs"]
    expect since.outgoing_calls("MAIL").is_empty()
    expect sample.board().hearing is :acknowledged("ann", _)
  })
}
