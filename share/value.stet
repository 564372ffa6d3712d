// What a setting's value means to a player. The book can't know whether 1.10 is a number or a
// version, so whoever writes such a value has to say.
import server/account
import ./quirk { SettingValue }

// How a value is written in a download: as a Boolean or a number, or else as a string.
pub type Sent = bare(Text) | string(Text)

// An old value that would now be refused goes out as a string, exactly as it was typed.
pub fn sent(value: Str) -> Sent {
  claim if is_misleading(value) { result == :string(value) }

  if is_plain(value) { return :bare(value) }
  if inside_quotes(value) is some(inside) and needs_quotes(inside) { return :string(inside) }
  :string(value)
}

// The harms to rule out are a lookalike that becomes a string unasked, and two values that clash on
// a sheet though a player would get the same from both.
pub proof fn only_quotes_make_a_lookalike_text(value: Str) {
  claim if not is_misleading(value) and sent(value) is :string(text) and is_lookalike(text) {
    value == "\"{text}\""
  }
}

pub proof fn different_values_are_sent_differently(one: SettingValue, other: SettingValue) {
  claim if not is_misleading(one) and not is_misleading(other) and sent(one) == sent(other) {
    one == other
  }
}

pub fn can_be_saved(value: Str) -> Bool { is_legible(value) and not is_misleading(value) }

// Whether all of a value can be seen. If not, a player would get something that the sheet doesn't
// show.
pub fn is_legible(value: Str) -> Bool { account.is_visible_name(value) }

// Whether a player could get something other than what was meant.
pub fn is_misleading(value: Str) -> Bool {
  if inside_quotes(value) is some(inside) { return not needs_quotes(inside) }
  is_lookalike(value) and not is_plain(value)
}

// What to write in place of a misleading value.
pub fn advice(value: Str) -> Text {
  if not is_lookalike(value) { return "This needs no quotes, since it's text without them." }
  as_text: Text = "\"{value}\" for text."
  if is_boolean(value) {
    return "Write {value.lower_ascii()} for a Boolean, or {as_text}"
  }

  number = tidied(value)
  if is_plain_number(number) { return "Write {number} for a number, or {as_text}" }
  "This is too long to be a plain number. Write {as_text}"
}

fn is_lookalike(value: Str) -> Bool { is_boolean(value) or is_number(value) }
fn is_plain(value: Str) -> Bool { value is "true" | "false" or is_plain_number(value) }
fn needs_quotes(text: Str) -> Bool { text.is_empty() or is_lookalike(text) }

// What's inside one pair of double quotes, unless there are more in there.
fn inside_quotes(value: Str) -> Str? {
  inside = try (try value.strip_prefix(`"`)).strip_suffix(`"`)
  if inside.has('"') { none } else { inside }
}

fn is_boolean(value: Str) -> Bool { value.lower_ascii() is "true" | "false" }

// Digits with at most one point, and perhaps a sign in front.
fn is_number(value: Str) -> Bool {
  (whole, fraction) = unsigned(value).cut('.')
  is_digits("{whole}{fraction else ""}")
}

// Whether a reader of JSON would keep every digit. It wouldn't for the version 1.10, or for 007.
fn is_plain_number(value: Str) -> Bool {
  (whole, fraction) = (value.strip_prefix("-") else value).cut('.')
  value.size <= 15
    and is_digits(whole)
    and (whole == "0" or not whole.starts_with("0"))
    and (fraction.map(digits => is_digits(digits) and not digits.ends_with("0")) else true)
}

const zeros = ascii_set("0")

// The same number, without a plus sign, or any zero or point that adds nothing.
fn tidied(number: Str) -> Text {
  (before, after) = unsigned(number).cut('.')
  (whole, fraction) = (before.trim_start_chars(zeros), (after else "").trim_end_chars(zeros))
  var text: Text = if number.starts_with("-") { "-" } else { "" }
  text.add(if whole.is_empty() { "0" } else { whole })
  if not fraction.is_empty() { text.add(".{fraction}") }
  text
}

fn unsigned(value: Str) -> Str { value.strip_prefix("-") else value.trim_prefix("+") }

fn is_digits(text: Str) -> Bool {
  not text.is_empty() and text.bytes.all(byte => byte.is_digit())
}

test advice {
  "TRUE"                 => `Write true for a Boolean, or "TRUE" for text.`
  "100."                 => `Write 100 for a number, or "100." for text.`
  "-00.250"              => `Write -0.25 for a number, or "-00.250" for text.`
  "000"                  => `Write 0 for a number, or "000" for text.`
  "1.000000000000000000" => `Write 1 for a number, or "1.000000000000000000" for text.`
  "+999999999999999"     => `Write 999999999999999 for a number, or "+999999999999999" for text.`
  ".12345678901234"      => `This is too long to be a plain number. Write ".12345678901234" for text.`
}
