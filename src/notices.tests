// When a district gets a notice, and what its board says while it waits. acknowledging.tests has
// the ways to end that wait.
import calls { Edit, Seen }
import test_tabs { css }
import server/scenarios { checkpoint, wait }
import ./boards
import ./districts
import ./inbox { mails_to }
import ./main { play }
import ./people { Assignment, invited }
import ./playbook
import ./reports
import ./sample { Sample, define, desk, set_up, set_up_monsoon }

with scenarios

// How many notices a district has had, if it has acknowledged none.
fn count(sample: Sample, id: Str) -> Int {
  match sample.office.send(Server.boards.one(id)).hearing {
    :no_notice => 0
    :waiting(latest, _, _) => latest.number
    :acknowledged(_, _) => panic("it has acknowledged")
  }
}

fn counts(sample: Sample) -> (Int, Int) {
  (count(sample, sample.idukki), count(sample, sample.kollam))
}

fn required_again(sample: Sample) -> List<Text> {
  if sample.board().hearing is :waiting(_, _, titles) { titles } else { [] }
}

test "a level, an advisory and a change to the tasks each give a notice, and nothing else does" {
  play(() => {
    sample = set_up()
    sample.set_level(:yellow)
    sample.set_level(:yellow, "Showers")
    expect counts(sample) == (2, 0)

    sample.ann.send(sample.report_alone(:hold_up, "desk", "No staff"))
    sample.ann.send(sample.report_alone(:put_in_place, "desk"))
    sample.edit_duty("desk", duty => { duty.hours_allowed = 9 })  // It has no deadline now.
    _ = sample.office.send(Server.districts.rename(sample.idukki, Edit.of("Idukki", "Painavu")))
    _ = invited("cy", district_id: sample.idukki)
    expect counts(sample) == (2, 0)

    sample.edit_duty("boats", duty => { duty.level = :yellow })
    expect counts(sample) == (3, 0)
    _ = sample.office.send(Server.playbook.add(define(:green, "gauges", 1)))
    expect counts(sample) == (4, 1)
  })
}

test "only a change to a district's own tasks or deadlines gives it a notice" {
  play(() => {
    sample = set_up_monsoon()
    for (step, expected) in [
      ("raise", "ann"), ("reword", ""), ("add", ""), ("raise", ""), ("hurry", "ann"),
      ("retire", "ann"), ("reopen", "bo"),
    ] {
      since = checkpoint()
      match step {
        "raise" => sample.set_level(:yellow, "Showers")
        "reword" => sample.edit_duty(desk, duty => { duty.how = "Keep three people there." })
        "add" => _ = sample.office.send(Server.playbook.add(define(:red, "sirens", 1)))
        "hurry" => sample.edit_duty(desk, duty => { duty.hours_allowed = 2 })
        "retire" => sample.retire(desk)
        else => {
          rainfall = sample.bo.send(Server.boards.one(sample.kollam)).cards[0].subject
          sample.office.send(Server.reports.make(Seen.of(rainfall), :reopen, none, "None today"))
        }
      }

      wait(2s)
      for (name, officer, id) in [
        ("ann", sample.ann, sample.idukki),
        ("bo", sample.bo, sample.kollam),
      ] {
        is_waiting = officer.send(Server.boards.one(id)).hearing is :waiting(_, _, _)
        expect (step, is_waiting, mails_to(name, since).size)
          == (step, name == expected, Int(name == expected))
        if is_waiting { officer.send(sample.acknowledgement(id)) }
      }
    }
  })
}

test "a new district isn't waiting, and one that's waiting can still be removed" with test_tabs {
  play(() => {
    office = set_up().office
    _ = office.send(Server.playbook.add(define(:green, "gauges", 1)))
    office.send(Server.districts.add("Wayanad"))
    wayanad = office.send(Server.districts.list())[2]
    expect office.send(Server.boards.one(wayanad.id)).hearing is :no_notice
    expect office.open_tab("/districts/{wayanad.id}").count(css(".waiting")) == 0

    _ = office.send(Server.playbook.add(define(:green, "radios", 1)))
    expect office.send(Server.boards.one(wayanad.id)).hearing is :waiting(_, _, _)
    office.send(Server.districts.remove(Seen.of(wayanad)))
  })
}

test "a refused change gives no notice" {
  play(() => {
    sample = set_up()
    sample.set_level(:yellow)
    expect sample.office.send(Server.playbook.add(define(:green, "desk", 1))) fails _
    sample.ann.send(sample.report_alone(:put_in_place, "desk"))
    expect sample.office.send(sample.report(:reopen, "desk", "")) fails _
    expect counts(sample) == (1, 0)
  })
}

test "a waiting board says since when, and what's required again" with test_tabs {
  play(() => {
    sample = set_up()
    sample.set_level(:red)
    for thing in ["desk", "boats", "camps"] {
      sample.ann.send(sample.report_alone(:put_in_place, thing))
    }

    wait(1h)
    sample.set_level(:yellow)
    sample.set_level(:orange)
    tab = sample.ann.open_tab("/")
    expect tab.texts(css(".required-again li")) == ["Start boats"]
    expect tab.has_text(css(".waiting"), "since Mar 1, 9:00")
  })
}

test "a measure is required again only while it stays required and in place" {
  play(() => {
    sample = set_up()
    sample.ann.send(sample.report(:put_in_place, "desk"))
    sample.set_level(:yellow)
    sample.set_level(:red)
    expect required_again(sample) == ["Start desk"]

    if each(false, true) {
      sample.office.send(sample.report(:reopen, "desk", "Nobody answers"))
    } else {
      sample.set_level(:green)
      expect required_again(sample).is_empty()
      sample.ann.send(sample.report(:stand_down, "desk"))
      sample.set_level(:red)
    }

    expect required_again(sample).is_empty()
    sample.ann.send(sample.report(:put_in_place, "desk"))
    expect required_again(sample).is_empty()
  })
}
