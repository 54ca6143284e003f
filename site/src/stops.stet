// Stopping a press that someone else's change has overtaken.
import calls { Seen }
import page { Window }

// A press sends what `shown` was when its view appeared, or when a press was last stopped. So the
// server stops it after any other change, whether or not the page has drawn that.
pub helper stopping_once<T: Owned + Copy>(shown: T) {
  var looked_at = shown
  var was_stopped = false
  pub live is_stopped = @was_stopped

  pub fn press() -> Seen<T> {
    @was_stopped = false

    // allow(unchecked-edit): no refresh changes this value, unless it comes with a stop.
    Seen.of(@looked_at)
  }

  pub fn stop() { @was_stopped = true }

  // A refusal comes with how things stand. A handler would only see what `shown` was at the press.
  task catch_up {
    run while @was_stopped

    await next_draw()
    @looked_at = shown
  }
}

// Says why a form's press was stopped. A dialog may have been scrolled, so this brings its top into
// sight.
pub view Stop(children: view()) {
  task show_itself {
    await next_draw()
    Window.scroll_to("stop")
  }

  <div id="stop" class="stop alert danger" role="alert">
    <p><b>"Nothing was saved, because this has changed since you opened it."</b></p>
    children()
  </div>
}
