import ./helpers { Member, day, job_of }
import ./ownership { owned_by, person }
import ./support { Support }

type Portion = Int where 1 <= it <= 7
data Sale { seller: Member, buyer: Member, one_in: Portion }

// The odd portions make shares that are as fine as a lot can keep.
test "a lot's record gives the end of each tenure, as it was seen at the time" (
  sales: List<Sale>,
  starts_fine: Bool,
) {
  shares = if starts_fine {
    ["1/10000000000000", "9999999999999/10000000000000"]
  } else {
    ["1/3", "2/3"]
  }

  property = Property { address: "12 Mill Lane", parcel: "7" }
  var lot = Lot { property, ownership: owned_by([("ann", shares[0]), ("bo", shares[1])]) }
  var expected: TenureEnds = Map()
  for i, Sale { seller, buyer, one_in } in sales {
    tenure = lot.ownership.tenure_of(seller.name) else continue
    held = lot.ownership.share_of(seller.name)
    whole = fraction.Denominator.of(Int(held.denominator) * one_in) else continue
    recorded_at = Moment.epoch() + 1s * i
    lot = lot.after(Transfer {
      kind: :sale,
      seller: person(seller.name),
      buyer: person(buyer.name),
      share: Fraction(held.numerator, whole),
      dated: day("1970-01-01"),
      recorded_at,
    }) catch _ {
      continue
    }

    if one_in == 1 { expected[(seller.name, tenure)] = recorded_at }
  }

  expect lot.tenure_ends() == expected
}

test "an undo is never too fine, and leaves the owners and the advice as they were" (
  sales: List<Sale>,
  mistake: Sale,
  starts_fine: Bool,
) {
  check_undoing(sales, mistake, starts_fine)
}

test "an undo doesn't change which of two namesakes with equal shares is suggested" {
  mistake = Sale { seller: each(:ann, :bo, :cy), buyer: each(:ann, :bo, :cy), one_in: 1 }
  check_undoing([], mistake, false)
}

// Bo and Cy start with one name and equal shares.
fn check_undoing(sales: [Sale], mistake: Sale, starts_fine: Bool) {
  shares = if starts_fine {
    ["4999999999999/5000000000000", "1/10000000000000"]
  } else {
    ["1/3", "1/3"]
  }

  first = owned_by([("ann", shares[0]), ("bo", shares[1]), ("cy", shares[1])])
  property = Property { address: "12 Mill Lane", parcel: "7" }
  var lot = Lot { property, ownership: first.with_name("cy", "bo") }
  for sale in sales { lot = after_sale(lot, sale) else continue }

  mistaken = after_sale(lot, mistake) else return
  undone = mistaken.after(mistaken.undoing(Moment.epoch()) else panic("it's the latest"))
  expect advice(undone) == advice(lot) and undone.undoable() is none
}

// Returns none if it's refused.
fn after_sale(lot: Lot, sale: Sale) -> Lot? {
  held = lot.ownership.share_of(sale.seller.name)
  lot.after(Transfer {
    kind: :sale,
    seller: try lot.ownership.holdings.get(sale.seller.name)?.owner,
    buyer: person(sale.buyer.name),
    share: Fraction(
      held.numerator,
      try fraction.Denominator.of(Int(held.denominator) * sale.one_in),
    ),
    dated: day("1970-01-01"),
    recorded_at: Moment.epoch(),
  }) catch _ {
    return none
  }
}

fn advice(lot: Lot) -> Support {
  Support(lot.ownership, [], [], job_of([(:zoning, "1970-01-01")]), day("1970-01-01"))
}
