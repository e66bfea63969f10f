import ./helpers { day }
import ./ownership { owned_by, person }

type Person = ann | bo | cy
type Portion = Int where 1 <= it <= 7
data Sale { seller: Person, buyer: Person, one_in: Portion }

// The odd portions make shares that are as fine as a lot can keep.
test "a lot's record gives the end of each tenure, as it was seen at the time" (
  sales: List<Sale>,
  starts_fine: Bool,
) {
  shares = if starts_fine {
    ["1/10000000000000", "9999999999999/10000000000000"]
  } else {
    ["1/3", "2/3"]
  }

  property = Property { address: "12 Mill Lane", parcel: "7" }
  var lot = Lot { property, ownership: owned_by([("ann", shares[0]), ("bo", shares[1])]) }
  var expected: TenureEnds = Map()
  for i, Sale { seller, buyer, one_in } in sales {
    tenure = lot.ownership.tenure_of(seller.name) else continue
    held = lot.ownership.share_of(seller.name)
    whole = fraction.Denominator.of(Int(held.denominator) * one_in) else continue
    recorded_at = Moment.epoch() + 1s * i
    lot = lot.after(Transfer {
      kind: :sale,
      seller: person(seller.name),
      buyer: person(buyer.name),
      share: Fraction(held.numerator, whole),
      dated: day("1970-01-01"),
      recorded_at,
    }) catch _ {
      continue
    }

    if one_in == 1 { expected[(seller.name, tenure)] = recorded_at }
  }

  expect lot.tenure_ends() == expected
}
