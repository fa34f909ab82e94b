// Telling apart the names of rates, those of calculators, and those of people.
import calls
import unicode
import server/store
import ../share/direction

// Names with the same key read the same on a screen. A saved register may already have two such
// names, so the tables' unique indexes can't use this, and only a new name is tested with it.
pub fn reading_key(name: Str) -> Text {
  var visible = ""
  for c in name.chars {
    if not unicode.is_default_ignorable(c) { visible.push_char(c) }
  }

  unicode.name_key(unicode.words(visible).join(" "))
}

// Whether any row but the one with this id has a name that reads the same.
pub fn has_namesake<K: store.SavedKey + Equal, V: store.Row + Copy + Owned, By: store.Indexes<K, V>>(
  rows: store.Table<K, V, store.InMemory, By>,
  id: K,
  name: Str,
  name_of: fn(V) -> Text,
) -> Bool {
  key = reading_key(name)
  rows.all().any(row => row.key() != id and reading_key(name_of(row.value())) == key)
}

// A saved register may already have a name that turns text around, so the names' types can't rule
// that out.
pub fn check_new(name: Str) {
  if direction.has_control(name) {
    fail calls.invalid("This name has an invisible character. Type it afresh.", field: "name")
  }
}
