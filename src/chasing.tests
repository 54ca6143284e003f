import calls { Edit, Seen }
import random
import sim
import server/scenarios { checkpoint, kill, set_peer, start, wait }
import ../share/levels { Level }
import ./chance { pick }
import ./inbox { mails_to, only_mail, subjects }
import ./main { play }
import ./people { Assignment, invited }
import ./playbook
import ./sample { at_ist, define, set_up_monsoon, wait_until }

with scenarios

test "the half hour starts again with a return to Orange, and again at Red" {
  play(() => {
    (sample, since) = (set_up_monsoon(), checkpoint())
    sample.set_level(:orange)
    (first, began) = (sample.acknowledgement(sample.idukki), sample.board().alert.since)
    wait_until("14:05")
    sample.set_level(:yellow)
    wait_until("14:10")
    sample.set_level(:orange)
    expect sample.ann.post_call(first).contains("changed_elsewhere")
    expect sample.board().hearing is :waiting(_, waiting_since, _) and waiting_since == began

    wait(29m + 55s)
    expect mails_to("admin", since).is_empty()
    wait(5s)
    expect only_mail("admin", since)[..2] == [
      [
        "Idukki is at Orange, and hasn't acknowledged. It has been waiting since 14:00 IST on 2 March.",
      ],
      ["Its officers:", "- ann", "- cy"],
    ]

    wait_until("15:00")
    raised = checkpoint()
    sample.set_level(:red)
    wait_until("16:00")
    for name in ["ann", "cy"] { expect subjects(name, raised) == ["Idukki: Red"] }
    expect subjects("admin", since)
      == ["Idukki: Orange, not acknowledged", "Idukki: Red, not acknowledged"]
  })
}

test "only a district that's still waiting at Orange or Red is chased, after a restart" {
  play(() => {
    sample = set_up_monsoon()
    since = checkpoint()
    sample.set_level(:red, of: ["Idukki", "Wayanad"])
    sample.set_level(:yellow, of: ["Kollam"])
    wait_until("14:10")
    kill()
    start([])
    wait_until("14:29")
    sample.ann.send(sample.acknowledgement(sample.idukki))
    wait(55s)
    expect mails_to("admin", since).is_empty()
    wait(5s)
    expect only_mail("admin", since)[1] == ["It has no officer who has joined."]
    wait_until("16:00")
    expect subjects("admin", since) == ["Wayanad: Red, not acknowledged"]
  })
}

test "a further notice at Orange or Red doesn't put off the chase, and a new wait has its own" {
  play(() => {
    (sample, since) = (set_up_monsoon(), checkpoint())
    sample.set_level(:orange)
    wait_until("14:20")
    sample.set_level(:red)
    for clock in ["14:31", "15:00"] {
      wait_until(clock)
      expect mails_to("admin", since).size == 1
    }

    sample.ann.send(sample.acknowledgement(sample.idukki))
    wait_until("15:30")
    _ = sample.office.send(Server.playbook.add(define(:red, "sirens", 1)))
    wait_until("15:59")
    expect mails_to("admin", since).size == 1
    wait_until("16:01")
    expect mails_to("admin", since).size == 2
  })
}

test "each coordinator who can sign in is mailed, even if the server was down at the time" {
  play(() => {
    sample = set_up_monsoon()
    _ = invited("meera", :coordinator)
    sample.office.send(Server.people.set_disabled(invited("left", :coordinator).1, true))
    sample.office.send(Server.people.invite("new", "new@example.com", Assignment {
      role: :coordinator,
    }))

    sample.set_level(:red)
    wait(5s)
    since = checkpoint()
    kill()
    wait(2h)
    start([])
    wait(5s)
    for name in ["admin", "meera"] { expect mails_to(name, since).size == 1 }
    expect since.outgoing_calls("MAIL").size == 2
  })
}

test "an acknowledgement cancels an unsent chase, and a demoted coordinator doesn't get one" {
  play(() => {
    (sample, is_acknowledged) = (set_up_monsoon(), each(false, true))
    meera = invited("meera", :coordinator).1
    set_peer("smtp", :down)
    since = checkpoint()
    sample.set_level(:red)
    wait(31m)
    demotion = Edit.of(Assignment { role: :coordinator }, Assignment { district_id: sample.idukki })
    _ = sample.office.send(Server.people.assign(meera, demotion))
    if is_acknowledged { sample.ann.send(sample.acknowledgement(sample.idukki)) }
    sample.set_level(:yellow)
    set_peer("smtp", :ok)
    wait(2m)
    for name in ["ann", "meera"] { expect subjects(name, since) == ["Idukki: Yellow"] }
    expect subjects("admin", since)
      == if is_acknowledged { List<Text>() } else { ["Idukki: Yellow, not acknowledged"] }
  })
}

test "a silent district is chased again at Red, after a restart, and says since when" {
  play(() => {
    (sample, since) = (set_up_monsoon(), checkpoint())
    sample.set_level(:orange)
    wait_until("14:31")
    expect subjects("admin", since) == ["Idukki: Orange, not acknowledged"]
    wait_until("15:00")
    sample.set_level(:green)
    wait_until("16:00")
    raised = checkpoint()
    sample.set_level(:red)
    wait_until("16:10")
    kill()
    start([])
    wait_until("16:30")
    expect mails_to("admin", raised).is_empty()
    expect only_mail("admin", raised)[0] == [
      "Idukki is at Red, and hasn't acknowledged. It has been waiting since 14:00 IST on 2 March.",
    ]

    wait_until("17:00")
    sample.set_level(:red, "More rain")
    wait_until("18:00")
    sample.set_level(:orange)
    wait_until("23:00")
    expect subjects("admin", raised) == ["Idukki: Red, not acknowledged"]
  })
}

test "a rise from Orange to Red after a chase brings another, if the district stays silent there" {
  play(() => {
    (sample, meanwhile) = (set_up_monsoon(), each("nothing", "acknowledged", "yellow"))
    sample.set_level(:orange)
    wait_until("15:00")
    raised = checkpoint()
    sample.set_level(:red)
    wait_until("15:20")
    if meanwhile == "acknowledged" { sample.ann.send(sample.acknowledgement(sample.idukki)) }
    if meanwhile == "yellow" { sample.set_level(:yellow) }
    wait_until("15:30")
    expect mails_to("admin", raised).is_empty()
    for clock in ["15:31", "20:00"] {
      wait_until(clock)
      expect subjects("admin", raised)
        == if meanwhile == "nothing" { ["Idukki: Red, not acknowledged"] } else { List<Text>() }
    }
  })
}

test "an outage across two chases leaves a coordinator both mails, and an officer one" {
  play(() => {
    (sample, since) = (set_up_monsoon(), checkpoint())
    set_peer("smtp", :down)
    sample.set_level(:orange)
    wait_until("15:00")
    sample.set_level(:red)
    wait_until("16:00")
    set_peer("smtp", :ok)
    wait_until("16:10")
    expect subjects("ann", since) == ["Idukki: Red"]
    expect subjects("admin", since) == List.filled(2, Text("Idukki: Red, not acknowledged"))
    expect mails_to("admin", since).all(mail => mail.body.contains("waiting since 14:00 IST"))
  })
}

// Steps are 7 minutes apart, so none comes just as a half hour ends. `minutes` is how much of one
// has passed, if one is running.
test "whatever happens in a day, a district is chased just when a half hour of silence ends" (
  seed: sim.Seed,
) {
  set_time_limit(5m)
  play(() => {
    var rng = random.new(seed), level = Level.green, is_waiting = false, minutes: Int? = none
    sample = set_up_monsoon()
    for turn in 0..60 {
      since = checkpoint()
      match rng.below(16) {
        0..4 => {
          was = level
          level = pick(edit rng, [level, :green, :yellow, :orange, :orange, :red, :red])
          sample.set_level(level, "Advisory {turn}")
          if level is :green | :yellow {
            minutes = none
          } else if not is_waiting or Int(level) > Int(was) {
            minutes = minutes else 0
          }

          is_waiting = true
        }
        4 if is_waiting => {
          sample.ann.send(sample.acknowledgement(sample.idukki))
          (is_waiting, minutes) = (false, none)
        }
        5 => {
          kill()
          start([])
        }
        else => {}
      }

      wait(7m)
      minutes = minutes.map(it => it + 7)
      is_chased = minutes == 35
      if is_chased { minutes = none }
      expect subjects("admin", since)
        == if is_chased { ["Idukki: {level.label}, not acknowledged"] } else { List<Text>() }
    }
  })
}
