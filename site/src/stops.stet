// Stopping a press that someone else's change has overtaken.
//
// A level, a report and an acknowledgement use `stopping_once`, which is strict. Retiring a duty
// and removing a district use `calls.deciding_on`, which forgives a change that comes with the
// answer to one of the person's own saves, or that was drawn long ago. That would let a notice or a
// level pass unseen. But it suits a button that stays on the screen while its person edits the same
// thing, where `stopping_once` would stop them for their own edit.
import calls { CallError, Seen }
import page { Window }
import ../../share/stop_words

pub type Press = level | report | acknowledgement
type Refusal = changed | not_found | forbidden | other

fn refusal_of(error: CallError) -> Refusal {
  match error.kind {
    _ if error.code == "changed_elsewhere" => :changed
    :not_found => :not_found
    :forbidden => :forbidden
    else => :other
  }
}

// After a `stop`, the next press goes by how things stand, and a dialog draws `Stop`. A `message`
// is the server's, which is shown as for any failed call.
type Response = stop | message | stop_and_message

table response_to(press: Press, refusal: Refusal) -> Response {
  // The button has no dialog to draw `Stop` in.
  :acknowledgement  | :changed   => :stop_and_message
  :level or :report | :changed   => :stop
  // One of its districts has been removed, which is a change for the dialog to list.
  :level            | :not_found => :stop
  // The duty may now stand in a way that rules this report out, and the message says why.
  :report           | :forbidden => :stop_and_message
  _                 | _          => :message
}

// A press sends what `shown` was when its view appeared, or when a press was last stopped. So the
// server stops it after any other change, whether or not the page has drawn that.
pub helper stopping_once<T: Owned + Copy>(kind: Press, shown: T) {
  var looked_at = shown
  var was_stopped = false
  pub live is_stopped = @was_stopped

  pub fn press() -> Seen<T> {
    @was_stopped = false

    // allow(unchecked-edit): no refresh changes this value, unless it comes with a stop.
    Seen.of(@looked_at)
  }

  // Takes the error that a press has failed with, and passes it on if its message is to be shown.
  pub fn refused(error: CallError) {
    response = response_to(kind, refusal_of(error))
    if response is not :message { @was_stopped = true }
    if response is not :stop { fail error }
  }

  // A refusal comes with how things stand. A handler would only see what `shown` was at the press.
  task catch_up {
    run while @was_stopped

    await next_draw()
    @looked_at = shown
  }
}

// Says why a form's press was stopped. A dialog may have been scrolled, so this brings its top into
// sight.
pub view Stop(children: view()) {
  task show_itself {
    await next_draw()
    Window.scroll_to("stop")
  }

  <div id="stop" class="stop alert danger" role="alert">
    <p><b>{stop_words.in_dialog}</b></p>
    children()
  </div>
}
