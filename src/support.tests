import ../share/fraction { share }
import ./helpers { day, work }
import ./letter { letter_from }
import ./ownership { owned_by }

fn support_from(letters: [Letter], planned_for: Str) -> Support {
  sixths = owned_by(["ann", "bo", "cy", "di", "ed", "flo"].map(name => (name, "1/6")))
  Support(sixths, letters, work(:zoning, planned_for), day("2027-03-01"))
}

test "each owner who isn't behind a filing is listed with the reason" {
  support = support_from(
    [
      letter_from("ann", [:zoning], "2027-04-15"),
      letter_from("bo", [:zoning], "2027-04-14"),
      letter_from("cy", [:zoning], "2027-02-28"),
      Letter { ..letter_from("di", [:zoning], "2027-12-31"), withdrawn_at: Moment.epoch() },
      letter_from("ed", [:plumbing], "2027-12-31"),
    ],
    "2027-04-15",
  )

  expect support.owners.map(owner => owner.stance) == [
    :behind(day("2027-04-15")),
    :ends_too_soon(day("2027-04-14")),
    :expired(day("2027-02-28")),
    :withdrew,
    :other_kinds,
    :no_letter,
  ]

  expect support.behind == share("1/6") and support.readiness is :short
  expect support.quickest_to_ask == ["bo", "cy", "di"]
}

test "an overdue filing can't count a letter that has expired since its planned day" {
  expect support_from([letter_from("cy", [:zoning], "2027-02-28")], "2027-02-01").behind
    == share("0")
}
