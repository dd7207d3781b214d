// What a group or an account may be called. A name that's already stored needn't meet this.
import error
import unicode

pub type NewName = Text
  where 1 <= it.char_count() <= 100, "must be 1 to 100 characters",
    unicode.trim(it) == it and not it.has_controls(),
    "must have no control character, and no white space at either end"

// Fails with 400, for a name of the right length that wasn't read as a NewName.
pub fn check_new(name: Str) {
  _ = error.check_field(
    "name",
    NewName.of(name),
    "must have no control character, and no white space at either end",
  )
}
