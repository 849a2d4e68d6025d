expect Currency.pound.format(1_250_000) == "£1,250,000"
expect Currency.euro.format(0) == "€0"

test "an amount can be written in the usual ways" {
  expect parse_money(each("1200000", "1,200,000", " £1,200,000 ", "1.2m", "$ 1.2 M", "1,200k"))
    == 1_200_000
  expect parse_money(".5k") == 500
  expect parse_money("0") == 0
}

test "text that isn't exactly one whole amount is refused" {
  expect parse_money(each("", "£", "k", ".m", "-5", "+5", "12.50", "1e3", "ten", "1.2.3m")) is none
  expect parse_money(each("1.000", "1,5m", "12,34", ",100", "1.2345k")) is none
  expect parse_money(each("1000000m", "99999999999999999999999")) is none
}

test "an amount reads back as it was shown" (currency: Currency, amount: Money) {
  expect parse_money(currency.format(amount)) == amount
}

test "a comma that may be a decimal mark is refused, and any other is a thousands mark" {
  expect parse_money(each("0,750m", "1,250m", "€1,250M", "0,750k", "0,750")) is none
  expect parse_money(each("1.250m", "1,250k", "1,250,000")) == 1_250_000
  expect parse_money("0.75m") == 750_000
}

type Group = Int where 0 <= it <= 999
type Unit = ones | thousands | millions

test "an amount with a comma is taken only if it's grouped as the page would, and isn't millions" (
  currency: Currency?,
  first: Group,
  second: Group,
  unit: Unit,
) {
  (suffix, scale) = match unit {
    :ones => ("", 1)
    :thousands => (each("k", " K"), 1_000)
    :millions => (each("m", " M"), 1_000_000)
  }

  (number, digits) = (first * 1_000 + second, "{first.zero_pad(each(1, 3))},{second.zero_pad(3)}")
  found = parse_money("{currency?.symbol else ""}{digits}{suffix}")
  if digits == number.with_commas() and unit != :millions {
    expect found == number * scale
  } else {
    expect found is none
  }
}
