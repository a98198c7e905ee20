// The time and the cash that a plan may use.
import ./workshop { Price, Zloty }

// What a part, a repair or a whole plan takes.
pub data Cost { minutes: Int = 0, spares: Zloty = 0 }

pub data Limits { minutes: MinuteLimit? = none, cash: CashLimit? = none }

pub fn Limits.allow(self, cost: Cost) -> Bool { @has_time_for(cost) and @has_cash_for(cost) }

pub fn Limits.has_time_for(self, cost: Cost) -> Bool {
  limit = @minutes else return true
  cost.minutes <= limit.count
}

pub fn Limits.has_cash_for(self, cost: Cost) -> Bool {
  limit = @cash else return true
  cost.spares <= limit.amount
}

// Any whole number will do. One that's too large for `count` is beyond every plan anyway, and
// `digits` still has it for printing.
pub type MinuteLimit { pub readonly count: Size, digits: Text }

pub MinuteLimit is Shown {
  fn text(self) -> Text { @digits }
}

pub MinuteLimit is FromText {
  misfit = "must be a whole number, 0 or more"

  fn read(text: Str) -> MinuteLimit? {
    count = try text.bytes.parse_size_clamped(10)
    MinuteLimit { count, digits: if count == 0 { "0" } else { text.trim_start_chars("0") } }
  }
}

pub data CashLimit { amount: Price }

pub CashLimit is Shown {
  fn text(self) -> Text { "{@amount}" }
}

pub CashLimit is FromText {
  misfit = "must be 0 to 1000000, with at most two decimals after a dot"

  // A Decimal's own reader takes more than this, such as a sign, or 1.500 for 1.50.
  fn read(text: Str) -> CashLimit? {
    (whole, fraction) = text.cut('.')
    if not is_digits(whole) { return none }
    if fraction is some(digits) and not (is_digits(digits) and digits.size <= 2) { return none }
    CashLimit { amount: try Price.of(try Zloty.read(text)) }
  }
}

fn is_digits(text: Str) -> Bool {
  not text.is_empty() and text.bytes.all(byte => byte.is_digit())
}
