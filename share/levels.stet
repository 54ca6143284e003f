// The alert levels, from the lowest to the highest.
pub table Level | label: Str | meaning: Str {
  green         | "Green"    | "No warning"
  yellow        | "Yellow"   | "Be aware"
  orange        | "Orange"   | "Be prepared"
  red           | "Red"      | "Take action"
}
