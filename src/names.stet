// Telling apart the names of rates, those of calculators, and those of people.
import calls
import unicode
import ../share/direction

// Names with the same key read the same on a screen. A saved register may already have two such
// names, so the tables' unique indexes can't use this, and only a new name is tested with it.
pub fn reading_key(name: Str) -> Text {
  var visible = ""
  for c in name.chars {
    if not unicode.is_default_ignorable(c) { visible.push_char(c) }
  }

  unicode.name_key(unicode.words(visible).join(" "))
}

// A saved register may already have such a name too, so the names' types can't rule it out.
pub fn check_new(name: Str) {
  if direction.has_control(name) {
    fail calls.invalid("This name has an invisible character. Type it afresh.", field: "name")
  }
}
