// What the scripts in this folder share. It has no main, so it isn't run as a script itself.

pub data Broken { rule: Text }

// A script can't use `expect`. This ends it with a failure that names the rule.
pub fn check(holds: Bool, rule: Str) {
  if not holds { fail Broken { rule } }
}
