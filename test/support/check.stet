// Ends a script, and says what was wrong, unless the condition holds.
pub fn check(holds: Bool, what: Str) {
  if not holds { panic("wrong: {what}") }
}
