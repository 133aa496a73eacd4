// What the scripts in test/ share.

// Ends the script with a panic that names the rule, if that's broken.
pub fn check(is_true: Bool, rule: Str) {
  if not is_true { panic("it should be that {rule}") }
}
