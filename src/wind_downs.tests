// A wind-down task mustn't undo a duty that's required.
import calls { Seen }
import test_tabs { BrowserTab, css }
import server/scenarios { checkpoint, wait }
import ../share/levels { Level }
import ./account { signed_in }
import ./inbox { only_mail }
import ./main { play }
import ./playbook
import ./sample { Sample, camps, set_up_monsoon }

with scenarios

const typo = "Open the releif camps"
const clear = "Clear “Open the releif camps”, but keep what “Open the relief camps” needs"
const see_everyone_home = "See everyone safely home"

// Idukki is at Red with the misspelled camps in place, and the duty that mends that has been added.
fn set_up_typo() -> Sample {
  sample = set_up_monsoon()
  sample.edit_duty(camps, it => { it.title = typo })
  sample.set_level(:red)
  sample.ann.send(sample.report(:put_in_place, typo))
  _ = sample.office.send(Server.playbook.add(Definition {
    ..sample.duty(typo).definition,
    title: camps,
    undo_title: "close the relief camps",
  }))

  wait(2s)  // for the mail to go
  sample
}

fn retire_typo(sample: Sample) {
  sample.office.send(Server.playbook.set_retired(Seen.of(sample.duty(typo)), true))
}

// The wind-down's heading, and whether it has instructions, on its card and on each of its forms.
fn wordings(tab: BrowserTab) -> List<(Text, Bool)> {
  var found: List<(Text, Bool)> = [
    (tab.texts(css(".is-needless h3")).join(" | "), tab.screen().contains(see_everyone_home)),
  ]
  for action in ["Stand down", "Report a hold-up"] {
    tab.click("{action}: {typo}")
    found.push((tab.texts(css("dialog h2"))[0], tab.has_text(css("dialog"), see_everyone_home)))
    tab.click("Cancel")
  }

  found
}

test "mending a typo doesn't tell a district to close its camps" with test_tabs {
  play(() => {
    (sample, since) = (set_up_typo(), checkpoint())
    retire_typo(sample)
    [step_up, stand_down, ..] = only_mail("ann", since) else panic("too few parts")
    expect step_up.any(line => line.starts_with("- {camps}, due at"))
    expect stand_down == ["Stand down:", "- {clear}"]
    tasks = sample.office.open_tab("/tasks")
    expect tasks.texts(css("tbody tr > :first-child")).last() == clear

    tab = sample.ann.open_tab("/")
    expect wordings(tab) == List.filled(3, (Text(clear), false))
    if each(false, true) {
      sample.set_level(:orange)
      wait(3s)
      expect wordings(tab) == List.filled(3, (Text("Close the relief camps"), true))
    }

    tab.click("Stand down: {typo}")
    tab.click("Mark as stood down")
    expect sample.things(:needless).is_empty()
  })
}

test "of several required duties that share a wind-down, the first alphabetically is named" {
  play(() => {
    sample = set_up_typo()
    for (title, level) in [("Open Zonal camps", Level.yellow), ("add more camps", :red)] {
      twin = Definition { level, title, undo_title: "CLOSE THE RELIEF CAMPS " }
      _ = sample.office.send(Server.playbook.add(twin))
    }

    retire_typo(sample)
    for (level, kept) in [(Level.red, "add more camps"), (:orange, "Open Zonal camps")] {
      sample.set_level(level)
      expect sample.card(typo).clearing == "Clear “{typo}”, but keep what “{kept}” needs"
    }
  })
}

test "an open form doesn't say to close the camps once a colleague has cleared them"
    with test_tabs {
  play(() => {
    sample = set_up_typo()
    retire_typo(sample)
    tab = sample.ann.open_tab("/")
    tab.click("Stand down: {typo}")
    sample.ann.send(sample.report(:stand_down, typo))
    wait(3s)
    expect tab.texts(css("dialog h2")) == [clear]
    expect not tab.has_text(css("dialog"), see_everyone_home)
  })
}

test "an open form stops saying to close the camps once they're required and missing"
    with test_tabs {
  play(() => {
    (sample, cy) = (set_up_monsoon(), signed_in("cy"))
    sample.set_level(:red)
    sample.ann.send(sample.report(:put_in_place, camps))
    sample.set_level(:orange)
    tab = sample.ann.open_tab("/")
    tab.click("Stand down: {camps}")
    if each(false, true) {
      cy.send(sample.report(:stand_down, camps))
      sample.set_level(:red)
    } else {
      sample.set_level(:red)
      sample.office.send(sample.report(:reopen, camps, "Gates were locked"))
    }

    before = sample.card(camps)
    for _ in 0..3 {
      wait(3s)
      expect tab.has_text(css("dialog"), "Stop: this has become required again.")
      for undoing in ["Close the relief camps", see_everyone_home] {
        expect not tab.has_text(css("dialog"), undoing)
      }

      tab.click("Mark as stood down")
      expect sample.card(camps) == before
    }
  })
}
