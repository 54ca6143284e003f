// What a wind-down task says, on a card, on a form and in a mail.

// Returns the task's title and instructions. If it has a `clearing_title` (src/wind_downs.stet),
// the duty's own would undo something that's required, so neither is shown.
pub fn wind_down_words(undo_title: Text, undo_how: Text, clearing_title: Text?) -> (Text, Text) {
  if clearing_title is some(title) { (title, "") } else { (undo_title, undo_how) }
}
