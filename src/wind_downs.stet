// What a wind-down task says. Duties that share a wind-down title are taken to be the same measure,
// as they are when one has been added to mend the other's title.
import unicode
import ./rows { Definition }
import ./state { State }

// Whether the task to wind down `duty` may go by this title. If the district needs something that
// its own title would undo, it has to say to keep that.
pub spec fn is_safe_title(db: State, district_id: Text, duty: Definition, title: Text) -> Bool {
  if any id: Text { would_undo(db, district_id, duty, id) } {
    any id: Text {
      would_undo(db, district_id, duty, id)
        and db.duties.row(id) is some(kept)
        and title == "Clear “{duty.title}”, but keep what “{kept.definition.title}” needs"
    }
  } else {
    title == duty.undo_title
  }
}

spec fn would_undo(db: State, district_id: Text, duty: Definition, other_id: Text) -> Bool {
  db.requires((district_id, other_id))
    and db.duties.row(other_id) is some(other)
    and unicode.name_key(other.definition.undo_title) == unicode.name_key(duty.undo_title)
}
