// How the scripts in test/ that are written in Stet check an answer.

pub data Wrong { what: Text }

pub fn confirm(is_right: Bool, what: Str) {
  if not is_right { fail Wrong { what } }
}
