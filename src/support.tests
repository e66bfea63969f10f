import ../share/fraction { share }
import ./helpers { day, job_of }
import ./letter { letter_from }
import ./ownership { Owner, owned_by, person }

fn support_from(letters: [Letter], planned_for: Str) -> Support {
  sixths = owned_by(["ann", "bo", "cy", "di", "ed", "flo"].map(name => (name, "1/6")))
  Support(sixths, letters, [], job_of([(:zoning, planned_for)]), day("2027-03-01"))
}

test "each owner who isn't behind a filing is listed with the reason" {
  support = support_from(
    [
      letter_from("ann", [:zoning], "2027-04-15"),
      letter_from("bo", [:zoning], "2027-04-14"),
      letter_from("cy", [:zoning], "2027-02-28"),
      Letter { ..letter_from("di", [:zoning], "2027-12-31"), withdrawn_at: Moment.epoch() },
      letter_from("ed", [:plumbing], "2027-12-31"),
    ],
    "2027-04-15",
  )

  expect support.owners.flat_map(owner => owner.behind + owner.to_ask).map(it => it.stance) == [
    :behind(day("2027-04-15")),
    :ends_too_soon(day("2027-04-14")),
    :expired(day("2027-02-28")),
    :withdrew,
    :other_kinds,
    :no_letter,
  ]

  expect support.filings[0].behind == share("1/6") and support.readiness is :short
  expect suggested(support) == "bo cy di"
}

test "an overdue filing can't count a letter that has expired since its planned day" {
  expect support_from([letter_from("cy", [:zoning], "2027-02-28")], "2027-02-01").filings[0].behind
    == share("0")
}

fn suggested(support: Support) -> Text {
  support.owners.filter(it => it.is_suggested).map(it => it.name).join(" ")
}

fn enough(support: Support) -> Text {
  support.owners.filter(it => it.is_enough).map(it => it.name).join(" ")
}

fn at_mill_lane(letters: [Letter], filings: [(FilingKind, Str)]) -> Support {
  owners = owned_by([("cy", "1/6"), ("ann", "1/2"), ("bo", "1/3")])
  Support(owners, letters, [], job_of(filings), day("2027-03-01"))
}

test "for one filing, the largest owners who aren't yet behind it are suggested" {
  (behind, expected) = each(("", "ann bo"), ("cy", "ann"), ("ann", "bo"), ("ann cy", ""))
  letters = behind.words().list().map(name => letter_from(name, [:zoning], "2027-06-30"))
  expect suggested(at_mill_lane(letters, [(:zoning, "2027-03-01")])) == expected
}

test "a job reads as its worst filing, and only someone who would mend them all is enough" {
  support = at_mill_lane(
    [
      letter_from("ann", [:alteration, :plumbing, :electrical], "2027-04-30"),
      letter_from("bo", [:alteration, :electrical], "2027-06-30"),
    ],
    [(:electrical, "2027-05-10"), (:alteration, "2027-03-15"), (:plumbing, "2027-04-15")],
  )

  expect support.filings.map(it => "{it.behind} {it.readiness.label}")
    == ["5/6 Ready to file", "1/2 Not enough", "1/3 File sooner"]
  expect support.readiness is :short
  expect suggested(support) == "ann bo" and enough(support) == ""
}

test "an owner who would only add to a filing that has enough is passed over" {
  support = at_mill_lane(
    [
      letter_from("ann", [:zoning], "2027-06-30"),
      letter_from("bo", [:plumbing], "2027-06-30"),
      letter_from("cy", [:zoning], "2027-06-30"),
    ],
    [(:zoning, "2027-03-15"), (:plumbing, "2027-04-15")],
  )

  expect suggested(support) == "ann" and enough(support) == "ann"
}

// How an owner has answered about one filing. A short letter ends before the filing's day.
type Cover = no_letter | short_letter | full_letter
data Answer { cover: Cover, has_declined: Bool }
type Weight = Int where 1 <= it <= 5
data Heir { weight: Weight, zoning: Answer, plumbing: Answer }
type Heirs = List<Heir> where 1 <= it.size <= 6

// As it would be if each of `agreeing` granted all that they're worth asking about.
fn support_of(heirs: [Heir], agreeing: [OwnerStance]) -> Support {
  var shares = List<(Owner, Fraction)>(), letters = List<Letter>(), noes = List<Decline>()
  for i, heir in heirs {
    shares.push((person("heir{i}"), share("{heir.weight}/{heirs.sum(it => Int(it.weight))}")))
    for (kind, answer) in [(FilingKind.zoning, heir.zoning), (FilingKind.plumbing, heir.plumbing)] {
      until = if answer.cover is :full_letter { "2027-04-15" } else { "2027-04-14" }
      if answer.cover is not :no_letter { letters.push(letter_from("heir{i}", [kind], until)) }
      if answer.has_declined {
        noes.push(Decline {
          owner_id: "heir{i}",
          tenure: 0,
          agent_id: "rita",
          kind,
          reason: "",
          declined_at: Moment.epoch(),
        })
      }
    }
  }

  for owner in agreeing {
    letters.push(letter_from(owner.name, owner.to_ask.map(it => it.kind), "2027-05-15"))
  }

  job = job_of([(:zoning, "2027-04-15"), (:plumbing, "2027-04-15")])
  Support(Ownership(shares), letters, noes, job, day("2027-03-01"))
}

test "the advice comes true when it's followed, and gives up only on what can't be had" (
  heirs: Heirs,
) {
  support = support_of(heirs, [])
  with_everyone = support_of(heirs, support.owners)
  with_suggested = support_of(heirs, support.owners.filter(it => it.is_suggested))
  for i, filing in support.filings {
    expect (with_everyone.filings[i].readiness is :ready) != filing.is_blocked
    expect (with_suggested.filings[i].readiness is :ready) != filing.is_blocked
  }

  for owner in support.owners {
    expect owner.is_enough
      == (support.readiness is not :ready and support_of(heirs, [copy owner]).readiness is :ready)
  }
}
