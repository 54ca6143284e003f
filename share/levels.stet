// The alert levels, from the lowest to the highest.
pub table Level | label: Str | meaning: Str {
  green         | "Green"    | "No warning"
  yellow        | "Yellow"   | "Be aware"
  orange        | "Orange"   | "Be prepared"
  red           | "Red"      | "Take action"
}

// Whether a district at this level has to do what `other` asks for.
pub fn Level.includes(self, other: Level) -> Bool {
  claim result == match self {
    :green => other is :green
    :yellow => other is :green | :yellow
    :orange => other is :green | :yellow | :orange
    :red => true
  }

  Int(other) <= Int(self)
}
