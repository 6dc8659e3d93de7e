// Money and usage are both counted in whole hundredths, so sums of them are exact.
import decimal

// Ten billion, in hundredths. It keeps every total well inside an Int.
pub const max_amount = 1_000_000_000_000

// A cost in cents, or a usage in hundredths of its measure.
pub type Amount = Int where 0 <= it <= max_amount

pub const amount_hint = "a number from 0 to 10 billion, with at most two decimals"

// Reads an amount as people write it, such as "$1,250.50". A blank is 0.
pub fn read_amount(text: Str) -> Amount? {
  trimmed = text.trim()
  if trimmed.is_empty() { return 0 }

  number = trimmed.strip_prefix("$") else trimmed

  // The library would also read a sign or an exponent, and "1e5" is likelier to be a slip.
  if not number.bytes.all(byte => byte is '0'..='9' | ',' | '.') { return none }
  if not has_sound_commas(number) { return none }
  Amount.of(try decimal.read_entered(number.replace(",", ""), 2))
}

// "12,50" may mean twelve and a half, so a comma is only accepted between thousands.
fn has_sound_commas(number: Str) -> Bool {
  (whole, fraction) = number.cut('.')
  if (fraction else "").has(',') { return false }

  (first, some(rest)) = whole.cut(',') else return true
  1 <= first.size <= 3 and first[0] != '0' and rest.split(',').all(group => group.size == 3)
}

// Writes hundredths with both decimals, as in "1,250.50".
pub fn figure(hundredths: Int) -> Text { decimal.text(hundredths, 2).with_commas() }

// Writes hundredths with no more decimals than they need, as in "1,250.5" or "12".
pub fn quantity(hundredths: Int) -> Text {
  full = figure(hundredths)
  full.strip_suffix(".00") else full.strip_suffix("0") else full
}

pub fn dollars(cents: Int) -> Text {
  if cents < 0 { "−${figure(-cents)}" } else { "${figure(cents)}" }
}

pub fn signed_dollars(cents: Int) -> Text {
  if cents > 0 { "+{dollars(cents)}" } else { dollars(cents) }
}

// Writes a part of a whole to a tenth of a percent. It's never rounded to nothing, or to all.
pub fn percent(part: Int, whole: Int) -> Text {
  if part == 0 { return "0%" }

  tenths = part.mul_div(1000, whole, :half_up) else panic("a part has a whole")
  if tenths == 0 { return "under 0.1%" }
  if tenths == 1000 and part < whole { "over 99.9%" } else { "{quantity(tenths * 10)}%" }
}
