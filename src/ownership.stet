// Who owns a lot. The lot is counted in equal parts, of which each owner has a whole number, so
// shares are added and compared without rounding.
part ownership_transfer

import server/store
import ../share/fraction { Denominator, Fraction, Parts }

pub type Name = Text
  where not it.is_blank() and it.char_count() <= 100, "Enter a name of up to 100 characters."

// `id` is their account's, and `name` is as the deed has it.
pub data Owner { id: Text, name: Name, email: Text }

// `tenure` is the number of the transfer that made them an owner, or 0 for the lot's first owners.
// Someone who sells everything and buys in again has a new one.
pub data Holding { owner: Owner, parts: Parts, tenure: Int } where parts > 0

pub type Ownership { pub readonly whole: Denominator, pub readonly holdings: Map<Text, Holding> }
  where holdings.values().sum(parts_held) == whole
  // Otherwise one person's letter could speak for another's share, or for two.
  claim every id, holding in @holdings { holding.owner.id == id }

pub Ownership is store.Row

fn parts_held(holding: Holding) -> Int { holding.parts }

pub type Refusal =
  | not_one(fraction.Total)
  | empty_share
  | listed_twice(Text)
  | same_person
  | more_than_held(Fraction)
  | too_fine

// A lot's first owners.
pub fn Ownership.new(shares: [(Owner, Fraction)]) -> Ownership {
  // In particular, the shares never fail the test that they total one.
  claim never panics

  // Each has exactly the share that was entered, and nobody else has any.
  claim if succeeds {
    every (owner, share) in shares {
      result.holdings.get(owner.id) is some(holding)
        and holding.owner == owner
        and holding.parts * share.denominator == share.numerator * result.whole
    }
  }

  claim if succeeds {
    every id, holding in result.holdings {
      holding.tenure == 0 and any (owner, _) in shares { owner.id == id }
    }
  }

  spec are_distinct = every i in 0..shares.size {
    every j in 0..i { shares[i].0.id != shares[j].0.id }
  }

  spec none_is_empty = every (_, share) in shares { share.numerator > 0 }
  claim succeeds
    == (are_distinct
      and none_is_empty
      and fraction.total(shares.map(((_, share)) => share)) is :one)

  fractions = shares.map(((_, share)) => share)
  total = fraction.total(fractions)
  if total is not :one { fail Refusal.not_one(total) }

  whole = fraction.common_denominator(fractions) else panic("they've just been totalled")
  var holdings = Map<Text, Holding>()
  for at, (owner, share) in shares {
    invariant holdings.values().sum(parts_held) == fraction.total_parts(fractions[..at], whole)
    invariant every id, _ in holdings {
      any i in 0..at { shares[i].0.id == id }
    }

    invariant every i in 0..at {
      holdings.get(shares[i].0.id) is some(held)
        and held.owner == shares[i].0
        and held.parts * shares[i].1.denominator == shares[i].1.numerator * whole
        and shares[i].1.numerator > 0
    }

    invariant every i in 0..at {
      every j in 0..i { shares[i].0.id != shares[j].0.id }
    }

    if share.numerator == 0 { fail Refusal.empty_share }
    if holdings.has(owner.id) { fail Refusal.listed_twice(owner.email) }
    holdings[owner.id] = Holding { owner, parts: share.parts_of(whole), tenure: 0 }
  }

  Ownership { whole, holdings }
}

pub fn Ownership.parts_of(self, owner_id: Str) -> Parts { @holdings.get(owner_id)?.parts else 0 }
pub fn Ownership.tenure_of(self, owner_id: Str) -> Int? { @holdings.get(owner_id)?.tenure }
pub fn Ownership.share_of(self, owner_id: Str) -> Fraction { Fraction(@parts_of(owner_id), @whole) }

// A transfer and its undoing can reorder `holdings`, so even namesakes don't go by that order.
pub fn Ownership.largest_first(self) -> List<Holding> {
  @holdings.values()
    .sorted_by(holding => (-holding.parts, holding.owner.name[..], holding.owner.email[..]))
}

pub fn Ownership.with_name(self, owner_id: Str, name: Name) -> Ownership {
  claim never panics
  claim moves_nothing(result, self)

  holding = @holdings.get(owner_id) else return self
  var holdings = copy @holdings
  holdings[owner_id] = Holding { ..holding, owner: Owner { ..holding.owner, name } }
  Ownership { whole: @whole, holdings }
}

pub spec fn moves_nothing(after: Ownership, before: Ownership) -> Bool {
  after.whole == before.whole and every id: Text {
    after.parts_of(id) == before.parts_of(id) and after.tenure_of(id) == before.tenure_of(id)
  }
}

pub fn Refusal.sentence(self) -> Text {
  match self {
    :not_one(total) => total.sentence()
    :empty_share => "A share has to be more than nothing."
    :listed_twice(email) => "{email} is listed twice. Each owner needs an address of their own."
    :same_person => "A share has to pass to someone else."
    :more_than_held(held) => "That's more than they own, which is {held} of the lot."
    :too_fine => "That share would divide the lot too finely to be kept exactly."
  }
}
