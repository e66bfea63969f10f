// Telling apart people who have one name. A label can have an email address, so it's only for the
// lot's agent.
import unicode
import ./ownership { Owner }

pub type Namesakes { shared_keys: Set<Text> }

// Someone may be listed more than once, and isn't their own namesake.
pub fn Namesakes.new(people: [Owner]) -> Namesakes {
  var first_ids = Map<Text, Text>(), shared_keys = Set<Text>()
  for person in people {
    key = key_of(person)
    if first_ids.get_or_insert(key, person.id) != person.id { shared_keys.add(key) }
  }

  Namesakes { shared_keys }
}

pub fn Namesakes.label(self, person: Owner) -> Text {
  if @shared_keys.has(key_of(person)) { "{person.name} ({person.email})" } else { person.name }
}

// A page shows a run of spaces as one.
fn key_of(person: Owner) -> Text { unicode.name_key(person.name).words().list().join(" ") }
