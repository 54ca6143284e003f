// The words of each mail.
import tzdata
import ../share/standing { Standing }
import ../share/wording { wind_down_words }
import ./rows { Definition, District, Title }
import ./state { State }
import ./wind_downs

pub data Letter { subject: Text, text: Text }

// What a notice's mail lists, each duty by the title of its card.
data Briefing {
  required_again: List<Text>,
  step_up: List<(Moment, Title)>,
  stand_down: List<Text>,
  to_check: List<Text>,
  keep_running: List<Text>,
}

// Tells an officer how their district stands in `db`.
pub fn notice(db: State, district_id: Text, link: Str) -> Letter {
  (district, briefing) = (district_of(db, district_id), briefing_of(db, district_id))
  step_up = briefing.step_up.map(((due_at, title)) => "{title}, due at {in_ist(due_at)}")
  parts: List<Text> = [
    district.advisory.trim(),
    listed("Required again, so keep these in place:", briefing.required_again),
    listed("Step up:", step_up),
    listed("Stand down:", briefing.stand_down),
    listed("Please check if these are running:", briefing.to_check),
    listed("Keep running:", briefing.keep_running),
    "Open the board:\n{link}\n",
  ]

  Letter { subject: subject_line(district), text: parts.filter(part => part != "").join("\n\n") }
}

// Tells a coordinator that a district has been waiting `since` then, and whom to phone.
pub fn chase(db: State, district_id: Text, since: Moment, officers: [Text], link: Str) -> Letter {
  district = district_of(db, district_id)
  parts: List<Text> = [
    "{district.name} is at {district.level.label}, and hasn't acknowledged. It has been waiting since {in_ist(since)}.",
    if officers.is_empty() {
      "It has no officer who has joined."
    } else {
      listed("Its officers:", officers.sorted())
    },
    "Open the board:\n{link}\n",
  ]

  Letter { subject: "{subject_line(district)}, not acknowledged", text: parts.join("\n\n") }
}

fn briefing_of(db: State, district_id: Text) -> Briefing {
  // Nobody is asked to wind down what's required, or what was never put in place.
  claim every title in result.stand_down {
    any duty_id: Text {
      db.duties.row(duty_id) is some(duty)
        and wind_downs.is_safe_title(db, district_id, duty.definition, title)
        and db.measures.has((district_id, duty_id))
        and not db.requires((district_id, duty_id))
    }
  }

  var ids = db.duties.all().keys()
  ids.sort_by(id => Int(definition_of(db, id).level))
  step_up = ids.filter_map(id => (try db.deadline((district_id, id)), definition_of(db, id).title))
  needs = wind_downs.needs_of(db, district_id)
  Briefing {
    required_again: db.titles_required_again(district_id),
    step_up: step_up.sorted_by(task => task.0),
    stand_down: duties_of(db, district_id, ids, :needless)
      .map(duty => wind_down_title(db, district_id, duty, needs)),
    to_check: duties_of(db, district_id, ids, :to_check).map(duty => duty.title),
    keep_running: duties_of(db, district_id, ids, :in_place).map(duty => duty.title),
  }
}

fn duties_of(db: State, district_id: Text, ids: [Text], standing: Standing) -> List<Definition> {
  ids.filter(id => db.standing((district_id, id)) == standing).map(id => definition_of(db, id))
}

fn wind_down_title(
  db: State,
  district_id: Text,
  duty: Definition,
  needs: [wind_downs.Need],
) -> Text {
  proved require wind_downs.are_needs_of(needs, db, district_id)
  claim wind_downs.is_safe_title(db, district_id, duty, result)

  wind_down_words(duty.undo_title, duty.undo_how, wind_downs.clearing_title(duty, needs)).0
}

fn definition_of(db: State, duty_id: Str) -> Definition {
  db.duties.get(duty_id)?.definition else panic("no duty is deleted")
}

fn district_of(db: State, id: Str) -> District {
  db.districts.get(id) else panic("a district's mail is no longer wanted once it has gone")
}

fn listed(heading: Str, items: [Text]) -> Text {
  if items.is_empty() { "" } else { "{heading}\n- {items.join("\n- ")}" }
}

fn in_ist(at: Moment) -> Text {
  india = tzdata.load("Asia/Kolkata") else panic("tzdata has India's zone")
  india.format("%H:%M IST on %-d %B", at)
}

// A pasted name may have a tab in it, and a mail can't be sent with one in its subject.
fn subject_line(district: District) -> Text {
  var name = ""
  for char in district.name.chars {
    name.push_char(if char < ' ' or char == '\u{7f}' { ' ' } else { char })
  }

  "{name}: {district.level.label}"
}
