// What a visitor sees.
import ../../share/levels { Level }
import ./sign_in { SignInForm }

pub view Welcome() {
  <main class="welcome">
    <div class="stack">
      <p class="eyebrow">"Monsoon duty board"</p>
      <h1>"Stepping up," <br/> "standing down."</h1>
      <p class="muted">
        "See what your district's alert level asks for, what's in place, and what can be wound down once the rain has passed."
      </p>
      <ol class="stairs" aria-label="Alert levels">
        for level in Level.all {
          <li class="level-{level.name}" style.height="{4 + 2 * Int(level)}rem">
            <b>{level.label}</b>
            <span>{level.meaning}</span>
          </li>
        }
      </ol>
    </div>
    <div class="stack">
      <SignInForm/>
      <p class="muted hint">"No account? Ask the state coordinator to invite you."</p>
    </div>
  </main>
}
