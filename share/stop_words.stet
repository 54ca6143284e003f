// What someone is told when their press is stopped (site/src/stops.stet).
const reason = "because this has changed since you opened it."

// A dialog follows this with what has changed.
pub const in_dialog = "Nothing was saved, {reason}"

// A button has nowhere to show that, so the server's refusal says to look. These are the words that
// `calls.deciding_on` has for the other buttons.
pub const for_button = "That wasn't saved, {reason} Please check it and try again."
