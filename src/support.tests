import ../share/fraction { share }
import ./helpers { day, job_of }
import ./letter { letter_from }
import ./ownership { owned_by }

fn support_from(letters: [Letter], planned_for: Str) -> Support {
  sixths = owned_by(["ann", "bo", "cy", "di", "ed", "flo"].map(name => (name, "1/6")))
  Support(sixths, letters, [], job_of([(:zoning, planned_for)]), day("2027-03-01"))
}

test "each owner who isn't behind a filing is listed with the reason" {
  support = support_from(
    [
      letter_from("ann", [:zoning], "2027-04-15"),
      letter_from("bo", [:zoning], "2027-04-14"),
      letter_from("cy", [:zoning], "2027-02-28"),
      Letter { ..letter_from("di", [:zoning], "2027-12-31"), withdrawn_at: Moment.epoch() },
      letter_from("ed", [:plumbing], "2027-12-31"),
    ],
    "2027-04-15",
  )

  expect support.owners.flat_map(owner => owner.behind + owner.to_ask).map(it => it.stance) == [
    :behind(day("2027-04-15")),
    :ends_too_soon(day("2027-04-14")),
    :expired(day("2027-02-28")),
    :withdrew,
    :other_kinds,
    :no_letter,
  ]

  expect support.filings[0].behind == share("1/6") and support.readiness is :short
  expect suggested(support) == "bo cy di"
}

test "an overdue filing can't count a letter that has expired since its planned day" {
  expect support_from([letter_from("cy", [:zoning], "2027-02-28")], "2027-02-01").filings[0].behind
    == share("0")
}

fn suggested(support: Support) -> Text {
  support.owners.filter(it => it.is_suggested).map(it => it.name).join(" ")
}

fn enough(support: Support) -> Text {
  support.owners.filter(it => it.is_enough).map(it => it.name).join(" ")
}

fn at_mill_lane(letters: [Letter], filings: [(FilingKind, Str)]) -> Support {
  owners = owned_by([("cy", "1/6"), ("ann", "1/2"), ("bo", "1/3")])
  Support(owners, letters, [], job_of(filings), day("2027-03-01"))
}

test "for one filing, the largest owners who aren't yet behind it are suggested" {
  (behind, expected) = each(("", "ann bo"), ("cy", "ann"), ("ann", "bo"), ("ann cy", ""))
  letters = behind.words().list().map(name => letter_from(name, [:zoning], "2027-06-30"))
  expect suggested(at_mill_lane(letters, [(:zoning, "2027-03-01")])) == expected
}

test "a job reads as its worst filing, and only someone who would mend them all is enough" {
  support = at_mill_lane(
    [
      letter_from("ann", [:alteration, :plumbing, :electrical], "2027-04-30"),
      letter_from("bo", [:alteration, :electrical], "2027-06-30"),
    ],
    [(:electrical, "2027-05-10"), (:alteration, "2027-03-15"), (:plumbing, "2027-04-15")],
  )

  expect support.filings.map(it => "{it.behind} {it.readiness.label}")
    == ["5/6 Ready to file", "1/2 Not enough", "1/3 File sooner"]
  expect support.readiness is :short
  expect suggested(support) == "ann bo" and enough(support) == ""
}

test "an owner who would only add to a filing that has enough is passed over" {
  support = at_mill_lane(
    [
      letter_from("ann", [:zoning], "2027-06-30"),
      letter_from("bo", [:plumbing], "2027-06-30"),
      letter_from("cy", [:zoning], "2027-06-30"),
    ],
    [(:zoning, "2027-03-15"), (:plumbing, "2027-04-15")],
  )

  expect suggested(support) == "ann" and enough(support) == "ann"
}
