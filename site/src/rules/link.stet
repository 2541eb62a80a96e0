// A selection and a trial as the query of an address, such as ?to=kenya,mexico&by=cash&cap=3.00.
import web
import ./bands { Span, all_amounts, band_of }
import ./cost { Method }
import ./market { Destination }
import ./money { Amount }
import ./selection { Selection }
import ./trial { Field, Trial }

// This is empty if nothing is chosen or tried. No name or number in it needs escaping.
pub fn query_for(chosen: Selection, trial: Trial) -> Text {
  pairs = write_parts(chosen) + Field.all.map(field => ("{field.name}", trial.written(field)))
  parts = pairs.filter(it => it.1 != "").map(((name, value)) => "{name}={value}")
  if parts.is_empty() { "" } else { "?{parts.join("&")}" }
}

pub fn selection_at(address: Str) -> Selection {
  claim never panics

  read_parts(web.query_pairs(address))
}

// Of a repeated part, only the first counts, even if it's a bad one.
pub fn trial_at(address: Str) -> Trial {
  claim never panics

  parts = web.query_pairs(address)
  var trial = Trial()
  for field in Field.all {
    (_, text) = parts.first_where(it => it.0 == field.name) else continue
    trial.enter(field, text)
  }

  trial
}

// A part is empty if nothing of its kind is chosen.
fn write_parts(chosen: Selection) -> List<(Text, Text)> {
  // What's written reads back as the very same choices.
  spec opened = read_parts(result)
  claim every it: Destination { opened.destinations.has(it) == chosen.destinations.has(it) }
  claim every it: Method { opened.methods.has(it) == chosen.methods.has(it) }
  claim opened.amounts == chosen.amounts

  to = write_names(chosen.destinations.map(it => "{it.name}"))
  by = write_names(chosen.methods.map(it => "{it.name}"))
  amounts = if chosen.amounts == all_amounts { "" } else { write_amounts(chosen.amounts) }
  prove every it: Destination { lists(to, it.name) == chosen.destinations.has(it) }
  prove every it: Method { lists(by, it.name) == chosen.methods.has(it) }
  prove (read_amounts(amounts) else all_amounts) == chosen.amounts
  [("to", to), ("by", by), ("amounts", amounts)]
}

fn write_names(names: [Text]) -> Text {
  proved require every name in names { not name.has(',') }
  claim every name: Text { name == "" or lists(result, name) == names.has(name) }

  names.sorted().join(",")
}

fn lists(text: Str, name: Str) -> Bool { text.split(',').list().has(name) }

fn write_amounts(amounts: Span) -> Text { "{amounts.low()}-{amounts.high()}" }

fn read_parts(parts: [(Text, Text)]) -> Selection {
  Selection {
    destinations: Destination.all.filter(it => is_listed(parts, "to", it.name)),
    methods: Method.all.filter(it => is_listed(parts, "by", it.name)),
    amounts: amounts_in(parts),
  }
}

fn is_listed(parts: [(Text, Text)], part: Str, name: Str) -> Bool {
  parts.any(it => it.0 == part and lists(it.1, name))
}

fn amounts_in(parts: [(Text, Text)]) -> Span {
  (_, text) = parts.first_where(it => it.0 == "amounts") else return all_amounts
  read_amounts(text) else all_amounts
}

fn read_amounts(text: Str) -> Span? {
  (first, some(second)) = text.cut('-') else return none
  low = try Amount.of(try first.parse_digits(10))
  high = try Amount.of(try second.parse_digits(10))
  if low > high { return none }
  Span.between(band_of(low), band_of(high))
}

// Two numbers are accepted just when they're amounts in order, and each is then in the bar at its
// end of the span.
pub proof fn amounts_are_widened(low: Int, high: Int) {
  claim (read_amounts("{low}-{high}") is not none) == (20 <= low <= high <= 5000)
  claim if read_amounts("{low}-{high}") is some(span) {
    Span.between(span.first, span.first).has(low) and Span.between(span.last, span.last).has(high)
  }
}
