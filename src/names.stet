// What a group or an account may be called.
//
// A new name has a stricter rule than a stored one, which may be from before that rule. Such a
// group still has to load, and a `PATCH` has to be able to keep its name. So a patch is read with
// the looser type, and `check_change` asks more only of a name that has changed.
import json
import unicode

// A group's name as it may be stored.
pub type Name = Text where has_allowed_length(it) and not it.is_blank()

pub type NewName = Text
  where has_allowed_length(it), "must be 1 to 100 characters",
    unicode.trim(it) == it and not it.has_controls(),
    "must have no control character, and no white space at either end"

fn has_allowed_length(name: Str) -> Bool { 1 <= name.char_count() <= 100 }

// Refuses a changed name with the 400 that it would get in a new group's body.
pub fn check_change(current: Name, changed: Name) {
  if changed == current { return }

  refusal = json.find_read_error<NewName>(json.quote(changed)) else return
  fail json.Error { ..refusal, path: "name", from_request: true }
}
