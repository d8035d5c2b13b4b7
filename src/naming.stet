// What every name has to pass, whether it's a variety's, a zone's, a field's, a season's or a
// person's.
import calls
import ../share/spelling { is_visible }

// A blank name that was saved earlier may stay while the rest of its row is edited.
pub fn check_visible(name: Str, saved: Str? = none) {
  if saved != name and not is_visible(name) { fail calls.invalid("Enter a name that can be seen.") }
}
