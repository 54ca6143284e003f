// Every task that's open in the state, for the coordinator to chase.
import fields
import server/backend { Now, Staff, User }
import ./boards
import ./boards { Card }
import ./state { State }

// `duty`, `status` and `holdup` repeat what's in the card, as text to filter and search by. A
// task is listed by its duty's title, even to wind it down, unless it has a clearing title.
pub data OpenTask { district: Text, duty: Text, status: Text, holdup: Text, card: Card }

pub OpenTask is fields.Fields

// What's missing comes first, by when it's due, and then what has waited longest to be wound down.
export query list(staff: Staff, now: Now, db: State) -> List<OpenTask> {
  var tasks = List<OpenTask>()
  for board in boards.visible_to(db, User.of_staff(staff), now) {
    for card in board.cards.filter(card => card.standing.is_task) {
      tasks.push(OpenTask {
        district: board.alert.name,
        duty: card.clearing_title else card.subject.definition.title,
        status: card.standing.label,
        holdup: card.holdup?.note else "",
        card,
      })
    }
  }

  tasks.sorted_by(
    task => (task.card.standing is :needless, task.card.due_at else task.card.opened_at else now)
  )
}
