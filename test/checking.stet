// What the scripts here share. This file has no main, so it isn't run as one of them.

pub fn check(is_true: Bool, rule: Str) {
  if not is_true { panic("it isn't true that {rule}") }
}
