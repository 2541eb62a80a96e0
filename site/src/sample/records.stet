// Invents the bank's customers, and a year of their transfers.
import random { Rng }
import time { Date }
import ../rules/audit { Transfer }
import ../rules/cost { Method }
import ../rules/ledger { Customer, Habit, Ledger }
import ../rules/market { Board, Destination }
import ../rules/money { Amount, max_amount, min_amount }
import ./names { invent_names }
import ./tariffs { days, invent_prices, wobble }

// The seed is fixed, so that everyone sees the same records.
const seed = 7

// The weights are in the order of Habit's cases and Method's.
data Community { size: Size, habits: [F64; 4], methods: [F64; 3] }

table community(home: Destination) -> Community {
  :mexico      => Community { size: 62, habits: [2, 3, 5, 2], methods: [2, 6, 2] }
  :guatemala   => Community { size: 30, habits: [2, 4, 4, 1], methods: [2, 7, 1] }
  :el_salvador => Community { size: 22, habits: [1, 4, 5, 1], methods: [3, 7, 0] }
  :philippines => Community { size: 38, habits: [1, 3, 5, 2], methods: [3, 3, 4] }
  :india       => Community { size: 36, habits: [0, 1, 5, 5], methods: [8, 2, 0] }
  :vietnam     => Community { size: 22, habits: [0, 1, 4, 5], methods: [3, 6, 1] }
  :nigeria     => Community { size: 22, habits: [1, 2, 5, 2], methods: [4, 3, 3] }
  :kenya       => Community { size: 18, habits: [3, 3, 3, 1], methods: [1, 2, 7] }
}

// The usual number of days between transfers, and the usual number of dollars in one.
table rhythm(habit: Habit) -> (Int, F64) {
  :weekly      => (7, 85.0)
  :fortnightly => (14, 200.0)
  :monthly     => (30, 460.0)
  :occasional  => (85, 1400.0)
}

data Sender {
  id: Int,
  habit: Habit,
  home: Destination,
  has_family_nearby: Bool,
  favorite: Method,
  usual_amount: F64,
}

pub fn invent_ledger() -> Ledger {
  var rng = random.new(seed)
  var books = Ledger(invent_prices(edit rng))
  for home in Destination.all {
    for name in invent_names(edit rng, home, community(home).size) {
      sender = invent_sender(edit rng, books.customers.size, home)
      books.add_customer(Customer { name, habit: sender.habit })
      for day in sending_days(edit rng, sender.habit) { send(edit rng, edit books, sender, day) }
    }
  }

  books
}

fn invent_sender(edit rng: Rng, id: Int, home: Destination) -> Sender {
  habit = Habit.all[pick(edit rng, community(home).habits)]
  favorite = Method.all[pick(edit rng, community(home).methods)]
  usual_amount = rhythm(habit).1 * wobble(edit rng, 0.5) * wobble(edit rng, 0.4)
  Sender { id, habit, home, has_family_nearby: rng.chance(0.15), favorite, usual_amount }
}

fn pick(edit rng: Rng, weights: [F64]) -> Int {
  rng.weighted(weights) else panic("some weight is positive")
}

fn sending_days(edit rng: Rng, habit: Habit) -> List<Date> {
  gap = rhythm(habit).0
  var found = List<Date>(), at = rng.below(gap)
  while at < days.size {
    found.push(days[at])
    at += gap + rng.between(-gap / 6, gap / 6)
  }

  found
}

fn send(edit rng: Rng, edit books: Ledger, sender: Sender, day: Date) {
  goes_nearby = sender.has_family_nearby and rng.chance(0.25)
  destination = if goes_nearby { neighbor(sender.home) } else { sender.home }
  board = books.prices.board(destination, day) else panic("every day has prices")
  method = choose_method(edit rng, sender.favorite, board)
  amount = choose_amount(edit rng, sender.usual_amount, day)
  transfer = Transfer {
    id: books.receipts.size + 1,
    customer_id: sender.id,
    day,
    destination,
    method,
    amount,
  }

  if not books.add_transfer(transfer) { panic("a known customer chose a method on the board") }
}

fn neighbor(home: Destination) -> Destination {
  match home {
    :guatemala => :mexico
    :el_salvador => :guatemala
    else => home
  }
}

// People mostly keep to the method that they know, whatever it costs.
fn choose_method(edit rng: Rng, favorite: Method, board: Board) -> Method {
  if board.offer(favorite) is not none and rng.chance(0.85) { return favorite }
  rng.choice(board.offers)?.method else panic("some method is always open")
}

// People send round sums, with more for Mother's Day and Christmas, and much more in an emergency.
fn choose_amount(edit rng: Rng, usual: F64, day: Date) -> Amount {
  season = match day.month {
    5 => 1.2
    12 => 1.45
    else => 1.0
  }

  need = if rng.chance(0.04) { 2.5 } else { 1.0 }
  wanted = usual * season * need * wobble(edit rng, 0.35)
  step = if wanted < 300.0 { 5.0 } else if wanted < 1000.0 { 10.0 } else { 50.0 }
  ((wanted / step).round() * step).to_int_clamped(min_amount, max_amount)
}
