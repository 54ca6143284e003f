import smtp
import time
import server/private_rows { Private }
import ./rows { DistrictName, Duty, Note, Notice, Report, Task, Wait }
import ./typical

fn moment(text: Str) -> Moment { time.parse(text) else panic("not a time") }

// Idukki, with the typical duties, each of which has its title as its id.
fn state_with(district: District) -> State {
  var db = State {}
  db.districts.put("idukki", district)
  for definition in typical.duties { db.duties.put(definition.title, Duty { definition }) }
  db
}

test "a notice's mail has each part in its order, and no note" {
  since = moment("2027-03-02T14:00:00+05:30")
  var db = state_with(District { name: "Idukki", level: :yellow, since, advisory: "Easing\n" })
  report = Private("idukki", Report { author_id: "ann", at: since, note: "Ring 1077" })
  for duty in ["Staff a night desk", "Send the daily rainfall report", "Open the relief camps"] {
    db.measures.put(("idukki", duty), report)
  }

  db.reopenings.put(("idukki", "Close schools and colleges"), report)
  for duty in [
    "Post lookouts at rivers and dams",
    "Warn fishing and riverside villages",
    "Open the relief camps",
  ] {
    db.tasks.put(("idukki", duty), Task { opened_at: since, holdup: report })
  }

  wait = Wait { since, required_again: ["Staff a night desk"] }
  db.notices.put("idukki", Notice { number: 1, answer: :waiting(wait) })
  letter = notice(db, "idukki", "https://app.example/board")
  expect letter.subject == "Idukki: Yellow"
  expect letter.text == """
    Easing

    Required again, so keep these in place:
    - Staff a night desk

    Step up:
    - Warn fishing and riverside villages, due at 18:00 IST on 2 March
    - Post lookouts at rivers and dams, due at 02:00 IST on 3 March

    Stand down:
    - Close the relief camps

    Please check if these are running:
    - Close schools and colleges

    Keep running:
    - Send the daily rainfall report
    - Staff a night desk

    Open the board:
    https://app.example/board

    """
}

test "empty parts are left out" {
  db = state_with(District { name: "Idukki", since: Moment.epoch(), advisory: " " })
  expect notice(db, "idukki", "link").text == "Open the board:\nlink\n"
}

fn can_be_sent(name: DistrictName, advisory: Note) -> Bool {
  db = state_with(District { name, since: Moment.epoch(), advisory })
  Letter { subject, text } = notice(db, "idukki", "link")
  address = smtp.Address.parse("ann@example.com") else panic("that's an address")
  ann = smtp.Mailbox { name: "", address }
  smtp.Mail { sender: ann, to: [ann], subject, text }.validate() catch _ { return false }
  true
}

expect can_be_sent("Idukki\t9\r\nBcc: bo@example.com\u{7f}", "\u{0}\r.\nമഴ")

test "no name or advisory stops a mail from being sent" (name: DistrictName, advisory: Note) {
  expect can_be_sent(name, advisory)
}
