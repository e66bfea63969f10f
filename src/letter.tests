import ./helpers { day }
import ./ownership { person }

pub fn letter_from(name: Name, kinds: [FilingKind], until: Str) -> Letter {
  Letter {
    id: "{name} {until}",
    owner_id: name,
    owner_name: name,
    tenure: 0,
    agent_id: "rita",
    agent_name: "rita",
    property: Property { address: "12 Mill Lane", parcel: "7" },
    terms: Terms { kinds, until: day(until) },
    granted_at: Moment.epoch(),
  }
}

test "a letter covers its own owner and kinds, up to and including its last day" {
  letter = letter_from("ann", [:alteration, :plumbing], "2027-06-30")
  (ann, last_day) = (Holding { owner: person("ann"), parts: 1, tenure: 0 }, day("2027-06-30"))
  expect letter.covers(ann, :plumbing, last_day)
  expect not letter.covers(ann, :plumbing, day("2027-07-01"))
  expect not letter.covers(ann, :demolition, last_day)
  expect not letter.covers(Holding { ..ann, owner: person("bo") }, :plumbing, last_day)
  expect not letter.covers(Holding { ..ann, tenure: 2 }, :plumbing, last_day)
  expect not Letter { ..letter, withdrawn_at: Moment.epoch() }.covers(ann, :plumbing, last_day)
}
