// Puts the journal's entries into words.
import ./state { Event, Rate }

// What the author did, to follow their name.
pub fn describe(event: Event) -> Text {
  match event {
    :rate(none, _) => "added the rate"
    :rate(some(was), now) => rate_edit(was, now)
  }
}

fn rate_edit(was: Rate, now: Rate) -> Text {
  var edits = List<Text>()
  if was.name != now.name { edits.push("renamed “{was.name}” to “{now.name}”") }
  if was.unit != now.unit {
    edits.push("changed the unit from {was.unit.name} to {now.unit.name}")
  }

  if was.description != now.description { edits.push("edited the description") }
  edits.join(" and ")
}
