// Mail while the relay is down, slow or refusing, and while the server crashes.
import calls { Edit, Seen }
import sim
import test_tabs { css }
import server/scenarios {
  Behavior, anonymous, becomes_true, checkpoint, kill, listen_at, write, move_clock, power_loss,
  set_peer, set_peer_behavior, start, wait,
}
import ../share/levels { Level }
import ./alerts { Alert }
import ./inbox { mailed_code, mails_to, only_mail, subjects }
import ./main { play }
import ./overview
import ./people { Assignment, id_of, invited }
import ./reset
import ./sample { Sample, camps, set_up_monsoon }

with scenarios

fn is_marked(sample: Sample) -> Bool {
  :state(summaries) = sample.office.send(Server.overview.home()) else panic("not the state")
  summaries[0].is_mail_stuck
}

fn move_officer(sample: Sample, id: Str, from: Text, to: Text) {
  change = Edit.of(Assignment { district_id: from }, Assignment { district_id: to })
  _ = sample.office.send(Server.people.assign(id, change))
}

fn refuse(address: Str, code: Int = 550) {
  set_peer_behavior("smtp", Behavior { response: :status(code), path: address })
}

test "notices that pile up in an outage make one mail, as things stand" with test_tabs {
  play(() => {
    sample = set_up_monsoon()
    cy_id = id_of(sample.office, "cy")
    sample.set_level(:red)
    sample.ann.send(sample.report(:put_in_place, camps))  // This acknowledges too.
    wait(2s)

    set_peer("smtp", :down)
    since = checkpoint()
    sample.set_level(:green)
    sample.set_level(:red)
    expect checkpoint().at - since.at < 1000
    tab = sample.office.open_tab("/")
    wait(290s)
    expect not tab.is_visible("Mail not sent")
    wait(70s)
    expect tab.has_text(css("tbody tr", showing: "Idukki"), "Mail not sent")

    move_officer(sample, cy_id, sample.idukki, sample.kollam)
    kill()
    start([])
    set_peer("smtp", :ok)
    wait(70s)
    parts = only_mail("ann", since)
    expect parts[0][1..] == ["- {camps}"] and not parts.any(part => part[0] == "Stand down:")
    expect subjects("ann", since) == ["Idukki: Red"] and mails_to("cy", since).is_empty()
    expect tab.screen().contains("Not acknowledged for 7m") and not tab.is_visible("Mail not sent")
  })
}

test "unsent mail goes only to those who were there for the notice, and have stayed" {
  play(() => {
    before_all = checkpoint()
    sample = set_up_monsoon()
    cy_id = id_of(sample.office, "cy")
    (ed_id, code) = (invited("ed").1, mailed_code("di", before_all))
    set_peer("smtp", :down)
    since = checkpoint()
    sample.set_level(:red)

    anonymous().send(Server.reset.set_password(code, "a-password"))
    posting = Assignment { district_id: sample.idukki }
    _ = sample.office.send(Server.people.assign(ed_id, Edit.of(Assignment {}, posting)))
    match each("disable", "promote", "move and return") {
      "disable" => sample.office.send(Server.people.set_disabled(cy_id, true))
      "promote" => _ = sample.office.send(Server.people.assign(cy_id, Edit.of(posting, Assignment {
        role: :coordinator,
      })))
      else => {
        move_officer(sample, cy_id, sample.idukki, sample.kollam)
        move_officer(sample, cy_id, sample.kollam, sample.idukki)
      }
    }

    // Nor does acknowledging cancel Ann's.
    sample.ann.send(sample.acknowledgement(sample.idukki))
    wait(6m)
    expect not is_marked(sample)
    set_peer("smtp", :ok)
    wait(2m)
    expect subjects("ann", since) == ["Idukki: Red"] and since.outgoing_calls("MAIL").size == 1
  })
}

test "a refusal is marked at once, holds up nobody else, and is tried again" {
  play(() => {
    (sample, code) = (set_up_monsoon(), each(550, 554, 451))
    refuse("ann@example.com", code)
    since = checkpoint()
    sample.set_level(:yellow)
    wait(2s)
    expect subjects("cy", since) == ["Idukki: Yellow"]
    expect is_marked(sample) == (code != 451)  // That only asks for a later try.

    set_peer("smtp", :ok)
    wait(301s)
    expect subjects("ann", since) == ["Idukki: Yellow"] and not is_marked(sample)
  })
}

test "a refusal of an earlier notice's mail doesn't count, but the time that it has waited does" {
  play(() => {
    sample = set_up_monsoon()
    refuse("ann@example.com")
    sample.set_level(:yellow)
    wait(3m)
    expect is_marked(sample)
    set_peer("smtp", :down)
    sample.set_level(:green)
    wait(110s)
    expect not is_marked(sample)
    wait(20s)
    expect is_marked(sample)
  })
}

test "mail is tried until three days after its latest notice" {
  play(() => {
    (sample, hours) = (set_up_monsoon(), each(71, 73))
    if each(false, true) { set_peer("smtp", :down) } else { set_peer("smtp", :status(550)) }
    since = checkpoint()
    sample.set_level(:yellow)
    wait(48h, jumps: 10)
    sample.set_level(:yellow, "Showers")
    wait(1h * hours, jumps: 10)
    set_peer("smtp", :ok, optional: true)
    wait(6m)
    expect mails_to("ann", since).size == Int(hours < 72) and is_marked(sample) == (hours > 72)

    later = checkpoint()
    sample.set_level(:green)
    wait(2s)
    expect subjects("ann", later) == ["Idukki: Green"] and not is_marked(sample)
  })
}

// Plays a relay that has kept the server waiting for its greeting, and returns all that it's sent.
fn take_mail() -> Text {
  var heard = ""
  for line in ["220 relay", "250 relay", "250 sender", "250 recipient", "354 go on"] {
    for reply in write("relay", "{line}\r\n", 1s) { heard.add(reply.body) }
  }

  heard
}

test "a mail that's overtaken while the relay keeps it waiting is never completed" {
  play(() => {
    sample = set_up_monsoon()
    cy_id = id_of(sample.office, "cy")
    move_officer(sample, cy_id, sample.idukki, sample.kollam)
    sample.set_level(:red)
    sample.ann.send(sample.report(:put_in_place, camps))
    wait(2s)
    listen_at("relay", 2525)
    start(["SMTP=127.0.0.1:2525"])
    sample.set_level(:orange)
    wait(5s)

    meanwhile = each("nothing", "rise", "report", "move")
    ann_id = id_of(sample.office, "ann")
    match meanwhile {
      "rise" => sample.set_level(:red)
      "report" => sample.ann.send(sample.report(:stand_down, camps))
      "move" => move_officer(sample, ann_id, sample.idukki, sample.kollam)
      else => {}
    }

    heard = take_mail()
    expect heard.contains("DATA\r\n")
    expect heard.contains("\r\n.\r\n") == (meanwhile == "nothing")
  })
}

test "a notice that comes while the relay is confirming a mail gets its own" {
  play(() => {
    sample = set_up_monsoon()
    set_peer("smtp", :slow(10s))
    since = checkpoint()
    sample.set_level(:orange)
    wait(5s)
    sample.set_level(:red)
    wait(1m)
    expect subjects("ann", since) == ["Idukki: Orange", "Idukki: Red"]
  })
}

test "a change that's saved has its notice and its mail, whatever fails" {
  set_time_limit(5m)
  play(() => {
    sample = set_up_monsoon()
    seen: List<Alert> = [sample.board().alert]
    since = checkpoint()
    reply = simulate(() => {
      answer = sample.office.post_call(Server.alerts.set_level(Seen.of(seen), :yellow, ""))
      wait(1s)
      answer
    })

    start([])
    wait(6m)
    board = sample.board()
    is_saved = board.alert.level is :yellow
    if reply.end is :status(200) { expect is_saved }
    expect (board.hearing is :waiting(_, _, _)) == is_saved and not is_marked(sample)
    for name in ["ann", "cy"] {
      expect subjects(name, since).has("Idukki: Yellow") == is_saved
    }
  })
}

test "ten bad addresses hold up nobody else" {
  set_time_limit(5m)
  play(() => {
    (sample, code) = (set_up_monsoon(), each(550, 452, 421))
    for n in 0..10 {
      _ = invited("bad{n}", district_id: sample.idukki)
      refuse("bad{n}@example.com", code)
    }

    for level in [Level.yellow, :red] {
      since = checkpoint()
      sample.set_level(level, of: ["Idukki", "Kollam"])
      wait(2s)
      expect subjects("ann", since) == ["Idukki: {level.label}"]
      expect subjects("bo", since) == ["Kollam: {level.label}"]
        and since.outgoing_calls("MAIL").size == 3
    }
  })
}

test "a wrong mail setting stops no change, and the mail goes once it's mended" {
  play(() => {
    (sample, since) = (set_up_monsoon(), checkpoint())
    start(["MAIL_FROM=nobody"])
    sample.set_level(:yellow)
    wait(5m)
    expect is_marked(sample) and since.was_logged("no district will be mailed")
    start(["MAIL_FROM=app@example.com"])
    wait(2s)
    expect subjects("ann", since) == ["Idukki: Yellow"] and not is_marked(sample)
  })
}
