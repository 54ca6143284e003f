// A coordinator who reopens a duty may be wrong, so its district's officers have to answer.
import test_tabs { BrowserTab, css }
import server/scenarios { becomes_true, wait }
import ./main { play }
import ./open_tasks
import ./sample { Sample, set_up_typical }

with scenarios

const camps = "Open the relief camps"

// Idukki is at Red, and the camps have been put in place and reopened.
fn set_up_reopened() -> Sample {
  sample = set_up_typical()
  sample.ann.send(sample.report(:put_in_place, camps))
  sample.office.send(sample.report(:reopen, camps, "Gates were locked"))
  sample
}

// The heading that the camps are under, and all that their card says.
fn camps_on(tab: BrowserTab) -> (Text, Text) {
  lane = tab.texts(css(".lane", showing: camps))[0]
  heading = tab.texts(css(".lane h2")).first_where(it => lane.starts_with(it)) else panic("none")
  (Text(heading.cut_last(' ').0), tab.texts(css(".duty-card", showing: camps))[0])
}

fn task_count(sample: Sample) -> Int {
  sample.office.send(Server.open_tasks.list()).count(task => task.duty == camps)
}

test "a reopened duty is to be checked once it isn't required, and is wound down if it's running"
    with test_tabs {
  play(() => {
    sample = set_up_reopened()
    tab = sample.ann.open_tab("/")
    expect camps_on(tab).0 == "Step up"

    sample.set_level(:green)
    wait(5s)
    expect camps_on(tab).0 == "Please check" and task_count(sample) == 0
    expect camps_on(tab).1.contains("Gates were locked")

    tab.click("It's running: {camps}")
    tab.click("Mark as in place")
    expect tab.texts(css(".is-needless h3")) == ["Close the relief camps"]
      and task_count(sample) == 1
    expect not tab.screen().contains("Please check") and not tab.screen().contains("Gates")
  })
}
