import ../share/fraction { share }

pub fn person(name: Name) -> Owner { Owner { id: name, name, email: "{name}@example.com" } }

pub fn owned_by(shares: [(Str, Str)]) -> Ownership {
  Ownership(shares.map(((name, text)) => (person(name), share(text))))
}

fn listed(ownership: Ownership) -> Text {
  ownership.largest_first()
    .map(it => "{it.owner.name} {ownership.share_of(it.owner.id)}")
    .join(", ")
}

test "each first owner has the share that was entered" {
  expect listed(owned_by([("cy", "1/6"), ("ann", "50%"), ("bo", "2/6")]))
    == "ann 1/2, bo 1/3, cy 1/6"
  expect listed(owned_by([("ann", "1")])) == "ann 1"
}

test "a lot's first shares have to total one, with one for each owner" {
  expect owned_by([]) fails Refusal.not_one(_)
  expect owned_by([("ann", "1/2"), ("bo", each("1/3", "2/3"))]) fails Refusal.not_one(_)
  expect owned_by([("ann", "1"), ("bo", "0")]) fails Refusal.empty_share
  expect owned_by([("ann", "1/2"), ("ann", "1/2")]) fails Refusal.listed_twice(_)
}
