// A coordinator who reopens a duty may be wrong, so its district's officers have to answer.
import test_tabs { BrowserTab, css }
import server/scenarios { wait }
import ../share/standing { Action }
import ./main { play }
import ./open_tasks
import ./sample { Sample, camps, set_up }

with scenarios

// Idukki is at Red, and the camps have been put in place and reopened.
fn set_up_reopened() -> Sample {
  sample = set_up(:typical)
  sample.set_level(:red)
  sample.ann.send(sample.report(:put_in_place, camps))
  sample.office.send(sample.report(:reopen, camps, "Gates were locked"))
  sample
}

// The heading that the camps are under, and all that their card says.
fn camps_on(tab: BrowserTab) -> (Text, Text) {
  lane = tab.texts(css(".lane", showing: camps))[0]
  heading = tab.texts(css(".lane h2")).first_where(it => lane.starts_with(it)) else panic("none")
  (Text(heading.cut_last(' ').0), tab.texts(css(".duty-card", showing: camps))[0])
}

fn retitle(sample: Sample) {
  sample.edit_duty(camps, it => { it.title = "Sound the sirens" })
}

// The state board's column "To check", for Idukki and then Kollam.
fn check_counts(sample: Sample) -> List<Text> {
  sample.office.open_tab("/").texts(css("tbody .tally")).chunks(4).map(row => copy row[3])
}

fn task_count(sample: Sample) -> Int {
  sample.office.send(Server.open_tasks.list()).count(task => task.duty == camps)
}

test "a reopened duty is to be checked once it isn't required, and is wound down if it's running"
    with test_tabs {
  play(() => {
    sample = set_up_reopened()
    tab = sample.ann.open_tab("/")
    expect camps_on(tab).0 == "Step up" and task_count(sample) == 1
    expect tab.texts(css(".reopened p"))
      == ["Reopened by State coordinator, now", "Gates were locked"]
    expect check_counts(sample) == ["0", "0"]
    expect retitle(sample) fails e and e.message.contains("add the new duty first")

    sample.set_level(:green)
    wait(5s)
    expect camps_on(tab).0 == "Please check" and task_count(sample) == 0
    expect camps_on(tab).1.contains("Gates were locked") and retitle(sample) fails _
    expect check_counts(sample) == ["1", "0"]
    expect tab.texts(css(".lane h2"))
      == ["Step up 1", "Stand down 0", "Please check 1", "Keep running 0", "If the level rises 8"]

    tab.click("It's running: {camps}")
    tab.click("Mark as in place")
    expect tab.texts(css(".is-needless h3")) == ["Close the relief camps"]
      and task_count(sample) == 1
    expect check_counts(sample) == ["0", "0"]
    expect not tab.screen().contains("Please check") and not tab.screen().contains("Gates")
  })
}

test "a reopened duty is to be checked once it's retired, as the playbook warns" with test_tabs {
  play(() => {
    sample = set_up_reopened()
    office = sample.office.open_tab("/playbook")
    office.click("Edit {camps}")
    expect office.is_disabled("Duty") and office.has_text(css("dialog"), "hasn't answered yet")
    office.click("Cancel")
    office.click("Retire {camps}")
    expect office.has_text(css("dialog"), "the officers will be asked to check")
    office.click("Retire")
    expect camps_on(sample.ann.open_tab("/")).0 == "Please check"
    expect check_counts(sample) == ["1", "0"]
  })
}

test "a hold-up doesn't answer a reopening" {
  play(() => {
    sample = set_up_reopened()
    sample.ann.send(sample.report(:hold_up, camps, "No keys"))
    sample.set_level(:orange)
    expect sample.things(:to_check) == [camps] and sample.card(camps).opened_at is none
  })
}

test "only the district's own officer can say that it isn't running" with test_tabs {
  play(() => {
    sample = set_up_reopened()
    sample.set_level(:green)
    for other in [copy sample.office, copy sample.bo] {
      for action in [Action.not_running, :put_in_place] {
        expect other.send(sample.report(action, camps)) fails e and e.kind is :forbidden
      }
    }

    expect sample.office.open_tab("/districts/{sample.idukki}").count(css(".is-to_check button"))
      == 0
    tab = sample.ann.open_tab("/")
    expect tab.texts(css(".is-to_check button")) == ["It's running", "It isn't running"]
    tab.click("It isn't running: {camps}")
    tab.click("Mark as not running")
    expect camps_on(tab).0 == "If the level rises" and not tab.screen().contains("Gates")
    expect task_count(sample) == 0 and check_counts(sample) == ["0", "0"]

    retitle(sample)
    tab.click("Log")
    expect tab.texts(css(".what"))[..2]
      == ["Acknowledged the latest notice", "Found not running: {camps}"]
    expect tab.texts(css(".author"))[..2] == ["ann", "ann"]
  })
}

test "a check that becomes required again has to be put in place" with test_tabs {
  play(() => {
    sample = set_up_reopened()
    sample.set_level(:green)
    tab = sample.ann.open_tab("/")
    tab.click("It isn't running: {camps}")
    sample.set_level(:red)
    wait(5s)
    expect tab.has_text(css("dialog"), "has become required again")
    tab.click("Mark as not running")
    expect tab.is_visible("That's required now. Put it in place.")
    tab.click("Cancel")
    expect camps_on(tab).0 == "Step up" and camps_on(tab).1.contains("Gates were locked")

    tab.click("Put in place: {camps}")
    tab.click("Mark as in place")
    expect camps_on(tab).0 == "Keep running" and not tab.screen().contains("Gates")
    sample.set_level(:green)
    expect sample.things(:needless) == [camps] and sample.things(:to_check).is_empty()
  })
}

test "a late answer doesn't end a reopening that its officer hasn't seen" {
  play(() => {
    sample = set_up_reopened()
    sample.set_level(:green)
    late = sample.report(each(:not_running, :put_in_place), camps)
    sample.set_level(:red)
    sample.ann.send(sample.report(:put_in_place, camps))
    sample.office.send(sample.report(:reopen, camps, "Gates were locked"))
    sample.set_level(:green)
    expect sample.ann.send(late) fails e and e.code == "changed_elsewhere"
    expect sample.things(:to_check) == [camps]
  })
}
