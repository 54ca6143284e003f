// Keeps a wind-down task from undoing a required duty. Duties that share a wind-down title are
// taken to be the same measure, as they are when one has been added to mend the other's title.
import unicode
import ./rows { Definition }
import ./state { State }

// A duty that a district requires. `undo_key` is what its wind-down title is compared by.
pub type Need { title: Text, undo_key: Text }

// These are in the alphabet's order.
pub fn needs_of(db: State, district_id: Text) -> List<Need> {
  claim are_needs_of(result, db, district_id)

  needs = db.duties.all().keys().filter(id => db.requires((district_id, id))).map(id => {
    duty = db.duties.get(id)?.definition else panic("it's required")
    Need { title: duty.title, undo_key: unicode.name_key(duty.undo_title) }
  })

  needs.sorted_by(need => unicode.name_key(need.title))
}

pub spec fn are_needs_of(needs: [Need], db: State, district_id: Text) -> Bool {
  has_each = every id: Text {
    if db.requires((district_id, id)) {
      any need in needs { need.is_for(db, id) }
    }
  }

  has_each and every need in needs {
    any id: Text { db.requires((district_id, id)) and need.is_for(db, id) }
  }
}

spec fn Need.is_for(self, db: State, duty_id: Text) -> Bool {
  db.duties.row(duty_id) is some(duty)
    and @title == duty.definition.title
    and @undo_key == unicode.name_key(duty.definition.undo_title)
}

// The title that a duty's wind-down goes by in place of its own, if that would undo one of `needs`.
pub fn clearing_title(duty: Definition, needs: [Need]) -> Text? {
  undo_key = unicode.name_key(duty.undo_title)
  kept = try needs.first_where(need => need.undo_key == undo_key)
  "Clear “{duty.title}”, but keep what “{kept.title}” needs"
}

// Whether the task to wind down `duty` may go by this title. If the district needs something that
// its own title would undo, it has to say to keep that.
pub spec fn is_safe_title(db: State, district_id: Text, duty: Definition, title: Text) -> Bool {
  opaque  // The proofs about whole boards needn't look inside.

  if any id: Text { would_undo(db, district_id, duty, id) } {
    any id: Text {
      would_undo(db, district_id, duty, id)
        and db.duties.row(id) is some(kept)
        and title == "Clear “{duty.title}”, but keep what “{kept.definition.title}” needs"
    }
  } else {
    title == duty.undo_title
  }
}

spec fn would_undo(db: State, district_id: Text, duty: Definition, other_id: Text) -> Bool {
  db.requires((district_id, other_id))
    and db.duties.row(other_id) is some(other)
    and unicode.name_key(other.definition.undo_title) == unicode.name_key(duty.undo_title)
}
