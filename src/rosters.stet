// Who is posted to each district. Only the accounts know who has joined, and a query that takes
// `db` can't read those, so this is apart from the boards.
import server/backend { User }
import ./access
import ./state { database, has_joined }

// Both lists have names. Those who are `invited` haven't accepted, so they can't sign in.
pub data Roster { key district_id: Text, joined: List<Text>, invited: List<Text> }

// Gives a roster for each district that the caller may open.
export query list(user: User) -> List<Roster> {
  (db, accounts) = (database.state(), database.members())
  access.district_ids(db, user).map(district_id => {
    var roster = Roster { district_id, joined: [], invited: [] }
    for id in db.officers_of(district_id).sorted_by(id => db.name_of(id)) {
      edit names = if has_joined(accounts, id) { roster.joined } else { roster.invited }
      names.push(db.name_of(id))
    }

    roster
  })
}
