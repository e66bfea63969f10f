import ../share/fraction { share }
import ./helpers { day }
import ./letter { letter_from }
import ./ownership { Name, owned_by, person }

fn three_owners() -> Ownership { owned_by([("cy", "1/6"), ("ann", "1/2"), ("bo", "1/3")]) }
fn zoning(name: Name, until: Str = "2027-06-30") -> Letter { letter_from(name, [:zoning], until) }

fn tally_of(letters: [Letter], ownership: Ownership = three_owners()) -> Tally {
  Tally(ownership, letters, :zoning, day("2027-03-01"))
}

test "exactly half isn't enough, and the least sliver more is" {
  expect not tally_of([]).exceeds_half()
  expect not tally_of([zoning("bo"), zoning("cy")]).exceeds_half()
  sliver = three_owners().after_transfer("bo", person("ann"), share("1/999999999999996"), 1)
  expect tally_of([zoning("ann")], ownership: sliver).exceeds_half()
}

test "an owner with two letters counts once" {
  expect tally_of([zoning("bo"), zoning("bo", until: "2027-09-30")]).behind() == share("1/3")
}

test "a letter doesn't follow a share to its buyer, but speaks for what its owner buys" {
  sold = three_owners().after_transfer("ann", person("bo"), share("1/4"), 1)
  expect tally_of([zoning("ann")], ownership: sold).behind() == share("1/4")
  expect tally_of([zoning("bo")], ownership: sold).behind() == share("7/12")
}

test "a majority lasts until a letter that it can't do without has ended" {
  letters = [zoning("ann", until: "2027-09-30"), zoning("bo", until: "2027-03-31"), zoning("cy")]
  expect tally_of(letters).good_through() == day("2027-06-30")
  expect tally_of(letters[..2]).good_through() == day("2027-03-31")
  expect tally_of(letters[..1]).good_through() is none
}

test "a total lacks the fewest parts that would take it over half" {
  expect tally_of([]).parts_lacking() == 4
  expect tally_of([zoning("ann")]).parts_lacking() == 1
  expect tally_of([zoning("ann"), zoning("bo")]).parts_lacking() == 0
  expect tally_of([], ownership: owned_by([("ann", "2/5"), ("bo", "3/5")])).parts_lacking() == 3
}
