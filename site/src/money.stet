// Amounts are whole pounds, euros or dollars. They are always shown in full, since rounded savings
// wouldn't add up to the change in a rounded total.
import json { Json }

pub const max_money = 999_999_999_999

pub type Money = Int where 0 <= it <= max_money

pub table Currency | symbol: Str | label: Str {
  pound            | "£"         | "Pounds"
  euro             | "€"         | "Euros"
  dollar           | "$"         | "Dollars"
}

pub Currency is Json

pub fn Currency.format(self, amount: Int) -> Text { "{@symbol}{amount.with_commas()}" }

// Reads an amount as people write it, such as "£450,000", "450k" or "1.2m". Text that could mean
// two amounts, such as "1.000", "0,750k" or "1,250m", is refused.
pub fn parse_money(typed: Str) -> Money? {
  text = without_symbol(typed.trim()).lower_ascii()
  if text.strip_suffix("m") is some(millions) {
    return if millions.has(',') { none } else { parse_scaled(millions.trim(), 6) }
  }

  if text.strip_suffix("k") is some(thousands) { return parse_scaled(thousands.trim(), 3) }
  parse_scaled(text, 0)
}

fn without_symbol(text: Str) -> Str {
  for currency in Currency.all {
    if text.strip_prefix(currency.symbol) is some(rest) { return rest.trim() }
  }

  text
}

// Moves the decimal point `places` to the right, which has to leave a whole number.
fn parse_scaled(number: Str, places: Size) -> Money? {
  (whole, after_point) = number.cut('.')
  fraction = after_point else ""
  if whole.is_empty() and fraction.is_empty() { return none }
  if fraction.size > places or not is_well_grouped(whole) { return none }

  digits = whole.replace(",", "") + fraction.pad_end(places, fill: '0')
  Money.of(try digits.parse_digits(10))
}

fn is_well_grouped(whole: Str) -> Bool {
  (first, some(rest)) = whole.cut(',') else return true
  1 <= first.size <= 3
    and not first.starts_with("0")
    and rest.split(',').all(group => group.size == 3)
}
