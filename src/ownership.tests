import ../share/fraction { share }

pub fn person(name: Name) -> Owner { Owner { id: name, name, email: "{name}@example.com" } }

pub fn owned_by(shares: [(Str, Str)]) -> Ownership {
  Ownership(shares.map(((name, text)) => (person(name), share(text))))
}

fn listed(ownership: Ownership) -> Text {
  ownership.largest_first()
    .map(it => "{it.owner.name} {ownership.share_of(it.owner.id)}")
    .join(", ")
}

test "each first owner has the share that was entered" {
  expect listed(owned_by([("cy", "1/6"), ("ann", "50%"), ("bo", "2/6")]))
    == "ann 1/2, bo 1/3, cy 1/6"
  expect listed(owned_by([("ann", "1")])) == "ann 1"
}

test "a lot's first shares have to total one, with one for each owner" {
  expect owned_by([]) fails Refusal.not_one(_)
  expect owned_by([("ann", "1/2"), ("bo", each("1/3", "2/3"))]) fails Refusal.not_one(_)
  expect owned_by([("ann", "1"), ("bo", "0")]) fails Refusal.empty_share
  expect owned_by([("ann", "1/2"), ("ann", "1/2")]) fails Refusal.listed_twice(_)
}

fn sold(before: Ownership, seller: Str, buyer: Name, text: Str, number: Int = 1) -> Ownership {
  before.after_transfer(seller, person(buyer), share(text), number)
}

test "a transfer passes a share of the whole lot, to a newcomer or a co-owner" {
  halves = owned_by([("ann", "1/2"), ("bo", "1/2")])
  expect listed(sold(halves, "ann", "cy", "1/7")) == "bo 1/2, ann 5/14, cy 1/7"
  expect listed(sold(halves, "ann", "bo", "1/3")) == "bo 5/6, ann 1/6"
  expect listed(sold(halves, "ann", "bo", "1/2")) == "bo 1"
}

test "nobody can sell nothing, more than they own, or to themselves" {
  halves = owned_by([("ann", "1/2"), ("bo", "1/2")])
  expect sold(halves, "ann", "cy", "0") fails Refusal.empty_share
  expect sold(halves, each("ann", "mal"), "cy", "501/1000") fails Refusal.more_than_held(_)
  expect sold(halves, "ann", "ann", "1/4") fails Refusal.same_person
}

test "a lot that's too finely divided for a transfer can take it once the sliver is bought up" {
  sliver = sold(owned_by([("ann", "1")]), "ann", "bo", "1/999999999999989")
  expect sold(sliver, "ann", "cy", "1/2") fails Refusal.too_fine
  mended = sold(sliver, "bo", "ann", "1/999999999999989")
  expect listed(sold(mended, "ann", "cy", "1/2")) == "ann 1/2, cy 1/2"
}

type Someone = Int where 0 <= it <= 3
type Small = Int where 1 <= it <= 10

// The model counts in 2,520ths, of which each of these shares is a whole number.
test "any run of transfers matches a plain count" (sales: List<(Someone, Someone, Small)>) {
  names: [Name] = ["ann", "bo", "cy", "di"]
  var ownership = owned_by([("ann", "1/2"), ("bo", "1/2")]), model = [1260, 1260, 0, 0]
  for (from, to, denominator) in sales {
    amount = 2520 / denominator
    if from == to or amount > model[from] {
      expect sold(ownership, names[from], names[to], "1/{denominator}") fails _
      continue
    }

    ownership = sold(ownership, names[from], names[to], "1/{denominator}")
    model[from] -= amount
    model[to] += amount
    for i, name in names { expect ownership.share_of(name) == Fraction(model[i], 2520) }
  }
}
