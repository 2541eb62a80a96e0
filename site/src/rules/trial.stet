// The prices that someone wants to try, and what may be entered for them.
import ./cost { Method }

// A fee is in dollars, and a markup or a cap is a percentage.
pub type Entry = Decimal(2)

// An address has these names, in this order.
pub table Field | label: Str             | most: Int | is_dollars: Bool {
  bank_fee      | "Bank deposit fee"     | 50        | true
  bank_markup   | "Bank deposit markup"  | 10        | false
  cash_fee      | "Cash pickup fee"      | 50        | true
  cash_markup   | "Cash pickup markup"   | 10        | false
  wallet_fee    | "Mobile wallet fee"    | 50        | true
  wallet_markup | "Mobile wallet markup" | 10        | false
  cap           | "Cap"                  | 25        | false
}

pub table fee_field(method: Method) -> Field {
  :bank   => :bank_fee
  :cash   => :cash_fee
  :wallet => :wallet_fee
}

pub table markup_field(method: Method) -> Field {
  :bank   => :bank_markup
  :cash   => :cash_markup
  :wallet => :wallet_markup
}

// Returns none for a blank or a bad entry. Some phones' keypads have a comma and no point.
pub fn Field.read(self, typed: Str) -> Entry? {
  claim if result is some(entry) { 0 <= entry.units <= 100 * @most }

  text = typed.trim().replace(",", ".")
  if not is_plain_number(text) { return none }
  entry = try Entry.read(text)
  if 0 <= entry.units <= 100 * @most { some(entry) } else { none }
}

// Entry.read would also take a sign, an exponent or a third decimal that's zero.
fn is_plain_number(text: Str) -> Bool {
  (_, decimals) = text.cut('.')
  text.bytes.all(c => c.is_digit() or c == '.') and (decimals else "").size <= 2
}

// A field that's blank has no entry.
pub type Trial { entries: Map<Field, Entry> }
  claim every field, entry in @entries { 0 <= entry.units <= 100 * field.most }

pub fn Trial.new() -> Trial {
  claim every field: Field { result.get(field) is none }

  Trial { entries: Map() }
}

pub fn Trial.get(self, field: Field) -> Entry? { @entries.get(field) }

// What was there before goes, even if the new entry is a bad one.
pub fn Trial.enter(edit self, field: Field, typed: Str) {
  claim @get(field) == field.read(typed)
  claim every other: Field { other == field or @get(other) == old @get(other) }

  if field.read(typed) is some(entry) {
    @entries[field] = entry
  } else {
    _ = @entries.swap_remove(field)
  }
}

// The entry with two decimals, or nothing for a blank.
pub fn Trial.written(self, field: Field) -> Text { @get(field)?.text() else "" }
