pub fn share(text: Str) -> Fraction { Fraction.read(text) else panic("that isn't a share") }

test "a share is read exactly, and shown in its lowest terms" {
  expect "{share(" 2 / 6 ")}" == "1/3"
  expect "{share("12.5%")}" == "1/8"
  expect "{share("33.33 %")}" == "3333/10000"
  expect "{share(each("1", "7/7", "100%"))}" == "1"
}

test "what isn't a share of a lot is refused" {
  expect Fraction.read(each("", "%", "half", "1/0", "3/2", "-1/2", "2", "101%", "1/2/3")) is none
  expect Fraction.read(each("33 1/3%", "0.5")) is none
  expect Fraction.read(each("1/1000000000000001", "0.000000000000000000001%")) is none
}

test "a fraction reads back as it's shown" (a: Parts, b: Denominator) {
  fraction = Fraction(min(a, b), max(a, b))
  expect Fraction.read("{fraction}") == fraction
}

type Places = Int where 0 <= it <= 13
type Zeros = Int where 0 <= it <= 60

test "a percentage is read by its value, however many zeros end it" (
  digits: Parts,
  places: Places,
  zeros: Zeros,
) {
  scale = 10.pow(places)
  parts = digits % (100 * scale + 1)
  decimals = if places == 0 { "" } else { (parts % scale).zero_pad(places) }
  expect Fraction.read("{parts / scale}.{decimals}{"0".repeat(zeros)}%")
    == Fraction(parts, 100 * scale)
}

test "a percentage says when it's rounded" {
  expect share("1/2").percent_text() == "50%"
  expect share("1/8").percent_text() == "12.5%"
  expect share("2/3").percent_text() == "about 66.7%"
  expect share("500001/1000000").percent_text() == "about 50%"
}

test "shares are totalled without rounding" {
  expect total(["1/2", "1/3", "1/6"].map(text => share(text))) is :one
  expect total(List.filled(3, share("33.33%"))) == :short_by(share("1/10000"))
  expect total([]) == :short_by(share("1"))
  expect total([share("1/2"), share("2/3")]) is :over
  expect total([share("1/999999999989"), share("1/999999999961")]) is :too_fine
}

type Small = Int where 1 <= it <= 24

test "a common denominator is the least that suits every share" (a: Small, b: Small, c: Small) {
  var least = 1
  while least % a != 0 or least % b != 0 or least % c != 0 { least += 1 }
  expect common_denominator([Fraction(1, a), Fraction(1, b), Fraction(1, c)]) == least
}

test "shares are only too fine if their common denominator is over 10^15" {
  expect total([share("1/1000000000000000"), share("999999999999999/1000000000000000")]) is :one
  expect total([share("1/1000000000000000"), share("1/3")]) is :too_fine
}

test "shares are added and taken away exactly, or not at all" {
  expect share("1/3").plus(share("1/6")) == share("1/2")
  expect share("1/2").minus(share("1/3")) == share("1/6")
  expect share("2/3").plus(share("1/2")) is none and share("1/3").minus(share("1/2")) is none
  expect share("1/1000000000000000").plus(share("1/3")) is none
}
