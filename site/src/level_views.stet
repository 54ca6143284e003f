// The ways to draw a level. Each has its name too, for people who can't tell the colors apart.
import ../../share/levels { Level }

pub view LevelChip(level: Level) {
  <span class="level-chip level-{level.name}">{level.label}</span>
}

// Four steps, which are filled in as far as `level`.
pub view LevelSteps(level: Level) {
  <svg class="level-steps" viewBox="0 0 47 40" aria-hidden="true">
    for step in Level.all {
      height = 10 * (Int(step) + 1)
      <rect
        x="{12 * Int(step)}"
        y="{40 - height}"
        width="10.5"
        height="{height}"
        rx="1.5"
        class.reached={level.includes(step)}
      />
    }
  </svg>
}
