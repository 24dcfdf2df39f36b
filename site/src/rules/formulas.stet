// Which texts a spreadsheet could run as a formula.

const formula_signs = ascii_set("=+-@\t\r\n")

pub fn starts_formula(text: Str) -> Bool {
  not text.is_empty() and formula_signs.has(text[0]) and not is_negative_number(text)
}

fn is_negative_number(text: Str) -> Bool {
  (whole, fraction) = (text.strip_prefix("-") else return false).cut('.')
  is_digits(whole) and (fraction is not some(digits) or is_digits(digits))
}

fn is_digits(text: Str) -> Bool {
  not text.is_empty() and text.bytes.all(byte => byte.is_digit())
}
