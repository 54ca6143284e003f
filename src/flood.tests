// The log is kept for good, in memory that every district shares.
import server/scenarios
import ./history
import ./main { play }
import ./sample { Sample, set_up }

with scenarios

fn log_size(sample: Sample) -> Int {
  var size = 0, before: Text? = none
  loop {
    page = sample.office.send(Server.history.page(sample.idukki, before))
    size += page.lines.size
    before = page.next else return size
  }
}

test "an officer can't fill the log by saying the same hold-up again and again" {
  play(() => {
    sample = set_up()
    sample.set_level(:yellow)
    for _ in 0..60 {
      _ = sample.ann.post_call(sample.report(:hold_up, "desk", "No staff"))
    }

    expect log_size(sample) == 1 + 50
  })
}
