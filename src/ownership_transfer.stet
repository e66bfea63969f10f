// How a transfer changes the shares. The parts are cut finer until the share is a whole number of
// them, those are moved, and the parts are then joined up again.
part of ownership

// Passes `share` of the whole lot from the seller to the buyer. `number` is the transfer's.
pub fn Ownership.after_transfer(
  self,
  seller_id: Str,
  buyer: Owner,
  share: Fraction,
  number: Int,
) -> Ownership {
  // In particular, the shares never fail the test that they total one.
  claim never panics

  // Any share that the seller has can go to anyone else, if it and the lot's parts have a common
  // denominator of up to 10^15.
  claim succeeds
    == (seller_id != buyer.id
      and share.numerator > 0
      and share.numerator * @whole <= @parts_of(seller_id) * share.denominator
      and @whole * share.denominator <= 1_000_000_000_000_000 * share.denominator.gcd(@whole))

  claim if succeeds { moves_exactly(result, self, seller_id, buyer.id, share) }
  claim if succeeds { keeps_tenures(result, self, buyer, number) }

  if seller_id == buyer.id { fail Refusal.same_person }
  if share.numerator == 0 { fail Refusal.empty_share }

  factor = share.denominator / share.denominator.gcd(@whole)
  prove factor * share.denominator.gcd(@whole) == share.denominator
  prove (factor > fraction.max_denominator / @whole) == (@whole * factor > fraction.max_denominator)
  if factor > fraction.max_denominator / @whole { fail Refusal.too_fine }

  finer = @split_parts(factor)
  parts = share.parts_of(finer.whole)
  proof compares_alike(parts, @parts_of(seller_id), factor, @whole, share)
  if parts > finer.parts_of(seller_id) { fail Refusal.more_than_held(@share_of(seller_id)) }
  finer.move_parts(seller_id, buyer, parts, number).in_fewest_parts()
}

// The seller loses exactly that share, the buyer gains it, and everyone else has what they had.
// Both sides are multiplied by all three denominators.
pub spec fn moves_exactly(
  after: Ownership,
  before: Ownership,
  seller_id: Str,
  buyer_id: Str,
  share: Fraction,
) -> Bool {
  opaque

  every id: Text {
    after.parts_of(id) * before.whole * share.denominator
      == (
        before.parts_of(id) * share.denominator
          + direction(id, seller_id, buyer_id) * share.numerator * before.whole
      ) * after.whole
  }
}

// Passing a share to someone else and back again leaves everyone with the share that they had.
pub proof fn moving_back_restores(
  first: Ownership,
  between: Ownership,
  last: Ownership,
  seller_id: Str,
  buyer_id: Str,
  share: Fraction,
) {
  require seller_id != buyer_id and moves_exactly(between, first, seller_id, buyer_id, share)
  require moves_exactly(last, between, buyer_id, seller_id, share)
  claim every id: Text {
    last.parts_of(id) * first.whole == first.parts_of(id) * last.whole
  }

  prove every id: Text {
    last.parts_of(id) * first.whole == first.parts_of(id) * last.whole
  } by {
    cancels_out(
      first.parts_of(id),
      first.whole,
      between.parts_of(id),
      between.whole,
      last.parts_of(id),
      last.whole,
      direction(id, seller_id, buyer_id) * share.numerator,
      share.denominator,
    )
  }
}

proof fn cancels_out(
  first: Int,
  first_whole: Int,
  between: Int,
  between_whole: Int,
  last: Int,
  last_whole: Int,
  gain: Int,
  denominator: Int,
) {
  require between_whole > 0 and denominator > 0
  require between * first_whole * denominator
    == (first * denominator + gain * first_whole) * between_whole
  require last * between_whole * denominator
    == (between * denominator - gain * between_whole) * last_whole
  claim last * first_whole == first * last_whole

  prove (last * first_whole - first * last_whole) * between_whole * denominator == 0
}

// Those who stay keep their tenure, and a newcomer holds in their own name, with a new one.
pub spec fn keeps_tenures(after: Ownership, before: Ownership, buyer: Owner, number: Int) -> Bool {
  every id, holding in after.holdings {
    match before.holdings.get(id) {
      some(held) => holding.owner == held.owner and holding.tenure == held.tenure
      none => holding.owner == buyer and holding.tenure == number
    }
  }
}

spec fn direction(id: Str, seller_id: Str, buyer_id: Str) -> Int {
  if id == seller_id { -1 } else if id == buyer_id { 1 } else { 0 }
}

// Whether they're the same but for the number of parts.
spec fn is_same_tenure(holding: Holding?, was: Holding?) -> Bool {
  holding?.owner == was?.owner and holding?.tenure == was?.tenure
}

// The same shares, with each part cut into `factor`.
fn Ownership.split_parts(self, factor: Denominator) -> Ownership {
  proved require @whole * factor <= fraction.max_denominator
  claim never panics
  claim result.whole == @whole * factor
  claim every id: Text { result.parts_of(id) == @parts_of(id) * factor }
  claim every id: Text { is_same_tenure(result.holdings.get(id), @holdings.get(id)) }

  var holdings = Map<Text, Holding>()
  for id, holding in @holdings {
    invariant holdings.values().sum(parts_held)
      == (@whole - _rest.entry_list().sum(entry => entry.value.parts)) * factor
    invariant every key: Text {
      if _rest.has(key) {
        not holdings.has(key)
      } else {
        is_same_tenure(holdings.get(key), @holdings.get(key))
          and (holdings.get(key)?.parts else 0) == @parts_of(key) * factor
      }
    }

    prove holding.parts <= @whole
    holdings[id] = Holding { ..holding, parts: holding.parts * factor }
  }

  Ownership { whole: @whole * factor, holdings }
}

fn Ownership.move_parts(
  self,
  seller_id: Str,
  buyer: Owner,
  parts: Parts,
  number: Int,
) -> Ownership {
  proved require seller_id != buyer.id and 0 < parts <= @parts_of(seller_id)
  claim never panics
  claim result.whole == @whole
  claim every id: Text {
    result.parts_of(id) == @parts_of(id) + direction(id, seller_id, buyer.id) * parts
  }

  claim keeps_tenures(result, self, buyer, number)

  var holdings = copy @holdings
  selling = @holdings.get(seller_id) else panic("the seller has enough parts")
  if selling.parts == parts {
    _ = holdings.swap_remove(seller_id)
  } else {
    holdings[seller_id] = Holding { ..selling, parts: selling.parts - parts }
  }

  prove holdings.values().sum(parts_held) == @whole - parts
  holdings[buyer.id] = match holdings.get(buyer.id) {
    some(held) => Holding { ..held, parts: held.parts + parts }
    none => Holding { owner: buyer, parts, tenure: number }
  }

  Ownership { whole: @whole, holdings }
}

// The same shares, in parts that are as large as can be. Without this, a lot would go on getting
// finer with each transfer, even once its odd shares had been bought up.
fn Ownership.in_fewest_parts(self) -> Ownership {
  claim never panics
  claim every id: Text { result.parts_of(id) * @whole == @parts_of(id) * result.whole }
  claim every id: Text { is_same_tenure(result.holdings.get(id), @holdings.get(id)) }

  divisor = @common_divisor()
  var holdings = Map<Text, Holding>()
  for id, holding in @holdings {
    invariant holdings.values().sum(parts_held) * divisor
      == @whole - _rest.entry_list().sum(entry => entry.value.parts)
    invariant every key: Text {
      if _rest.has(key) {
        not holdings.has(key)
      } else {
        is_same_tenure(holdings.get(key), @holdings.get(key))
          and (holdings.get(key)?.parts else 0) * divisor == @parts_of(key)
      }
    }

    prove holding.parts / divisor * divisor == holding.parts
    holdings[id] = Holding { ..holding, parts: holding.parts / divisor }
  }

  Ownership { whole: holdings.values().sum(parts_held), holdings }
}

fn Ownership.common_divisor(self) -> Denominator {
  claim never panics
  claim every _, holding in @holdings { holding.parts % result == 0 }

  var divisor: Denominator = @whole
  for _, holding in @holdings {
    invariant every id, done in @holdings { _rest.has(id) or done.parts % divisor == 0 }

    smaller = divisor.gcd(holding.parts)
    prove every _, done in @holdings {
      if done.parts % divisor == 0 { done.parts % smaller == 0 }
    } by {
      divides_in_turn(done.parts, divisor, smaller)
    }

    divisor = smaller
  }

  divisor
}

proof fn divides_in_turn(number: Int, divisor: Int, smaller: Int) {
  require number > 0 and divisor > 0 and smaller > 0 and divisor % smaller == 0
  claim if number % divisor == 0 { number % smaller == 0 }

  if number % divisor == 0 {
    prove number == (number / divisor) * (divisor / smaller) * smaller
  }
}

proof fn compares_alike(parts: Int, held: Int, factor: Int, whole: Int, share: Fraction) {
  require factor > 0 and parts * share.denominator == share.numerator * whole * factor
  claim (parts <= held * factor) == (share.numerator * whole <= held * share.denominator)

  prove (parts - held * factor) * share.denominator
    == (share.numerator * whole - held * share.denominator) * factor
}
