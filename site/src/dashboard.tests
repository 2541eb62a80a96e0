// No claim says that a view passes the right receipts to a rule, or prints the right answer. So
// this makes random selections, and reads the panels back against the plain model.
import random { Rng }
import test_tabs { BrowserTab, css, open_tab }
import ./model { Priced, write_cents }
import ./rules/bands { band_count }
import ./steps { summary_of }

type Choice = destination(Destination) | method(Method) | amounts(Span) | show_all

fn draw_choice(edit rng: Rng) -> Choice {
  match rng.below(10) {
    0..=3 => :destination(Destination.all[rng.below(Destination.all.size)])
    4..=6 => :method(Method.all[rng.below(Method.all.size)])
    7..=8 => :amounts(Span.between(rng.below(band_count), rng.below(band_count)))
    else => :show_all
  }
}

fn choose(tab: BrowserTab, choice: Choice) {
  match choice {
    :destination(destination) => tab.click(destination.label)
    :method(method) => tab.click(method.label)
    :amounts(span) => {
      if not tab.is_disabled("All amounts") { tab.click("All amounts") }
      tab.type("From $20", "{span.first}")
      tab.type("Up to $5,000", "{span.last}")
    }
    :show_all => if not tab.is_disabled("Show all") { tab.click("Show all") }
  }
}

// A destination or a method is chosen once it has been clicked an odd number of times.
fn selected_by(choices: [Choice], priced: [Priced]) -> List<Priced> {
  since = choices[(choices.find_last_where(it => it == :show_all) else 0)..]
  places = Destination.all.filter(place => since.count(it => it == :destination(place)) % 2 == 1)
  methods = Method.all.filter(method => since.count(it => it == :method(method)) % 2 == 1)
  var low = 20, high = 5000
  for choice in since {
    if choice is :amounts(span) { (low, high) = (span.low(), span.high()) }
  }

  priced
    .filter(it => places.is_empty() or places.has(it.transfer.destination))
    .filter(it => methods.is_empty() or methods.has(it.transfer.method))
    .filter(it => low <= it.transfer.amount <= high)
}

fn check_losses(tab: BrowserTab, panel: Str, groups: [(Text, List<Priced>)]) {
  losses = groups.map(((label, sent)) => (label, sent.sum(it => it.lost))).filter(it => it.1 > 0)
  expect tab.texts(css("{panel} b")) == losses.sorted_by(it => -it.1).map(it => write_cents(it.1))

  rows = tab.texts(css("{panel} li"))
  for (label, lost) in losses {
    expect rows.any(row => row.contains(label) and row.ends_with(write_cents(lost)))
  }
}

fn check_panels(tab: BrowserTab, sent: [Priced]) {
  expect summary_of(tab) == model.summary_figures(sent)

  by_destination = Destination.all.map(
    place => ("{place.label}", sent.filter(it => it.transfer.destination == place))
  )
  check_losses(tab, "#destination-losses", by_destination)

  by_choice = Method.all.flat_map(
    method => Method.all.map(
      cheaper => (
        "{method.label} instead of {cheaper.noun}",
        sent.filter(it => it.transfer.method == method and it.cheaper == cheaper),
      )
    )
  )
  check_losses(tab, "#choice-losses", by_choice)

  if sent.is_empty() { return }
  for month in 1..=12 {
    parts = Method.all.map(method => {
      own = sent.filter(it => it.transfer.day.month == month and it.transfer.method == method)
      "${model.dollars_sent(own).with_commas()} by {method.noun}"
    })

    tip = tab.attribute(css("#seasons .stacks > :nth-child({month})"), "data-tip") else ""
    expect tip.ends_with(parts.join(", "))
  }
}

// This is one long session, since opening the page takes longer than many choices do.
test "after each choice, the totals, losses and months agree with the plain model" with test_tabs {
  set_time_limit(5m)
  priced = model.price_all(records.invent_ledger())
  tab = open_tab("/")
  var rng = random.new(1), choices = List<Choice>(), sizes = List<Int>()
  for step in 0..120 {
    choice = draw_choice(edit rng)
    choose(tab, choice)
    choices.push(choice)

    // The session then goes on from what the address alone gives.
    if step % 10 == 9 {
      before = (tab.texts(css("aside [aria-pressed=true]")), tab.texts(css("#amounts .range")))
      tab.reload()
      expect (tab.texts(css("aside [aria-pressed=true]")), tab.texts(css("#amounts .range")))
        == before
    }

    sent = selected_by(choices, priced)
    check_panels(tab, sent)
    sizes.push(sent.size)
  }

  expect sizes.has(0) and sizes.has(priced.size)
  expect Destination.all.all(place => choices.has(:destination(place)))
}
