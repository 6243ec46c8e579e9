// The numbers and times in a plan, most of which may be a range such as "8..64" or "1ms..2s".
import time
import ./dice { Dice }
import ./pool { Micros }

pub type Amount = Int where 0 <= it <= 1 << 60
pub type Positive = Int where 1 <= it <= 1 << 60, "must be 1 to 2^60"

// A range includes both of its ends.
pub data Amounts { low: Amount, high: Amount } where low <= high
pub data Times { low: Micros, high: Micros } where low <= high
pub data Time { micros: Micros }

pub fn Amounts.draw(self, dice: Dice) -> Amount { @low + dice.below(@high - @low + 1) }

pub fn Times.draw(self, dice: Dice) -> Micros { @low + dice.below(@high - @low + 1) }

pub Amounts is Shown {
  fn text(self) -> Text { "{@low}..{@high}" }
}

pub Amounts is FromText {
  misfit = `must be a whole number or a rising range, in quotes, such as "64" or "8..64"`

  fn read(text: Str) -> Amounts? {
    (first, last) = text.cut_text("..")
    low = try Amount.of(try first.to_int())
    high = try Amount.of(try (last else first).to_int())
    if low <= high { Amounts { low, high } } else { none }
  }
}

pub Time is Shown {
  fn text(self) -> Text { time.format_duration(@micros * 1us) }
}

pub Time is FromText {
  misfit = `must be a time, such as "250ms" or "1h30m"`

  fn read(text: Str) -> Time? {
    Time { micros: try Micros.of((try time.parse_duration(text)).micros()) }
  }
}

pub Times is Shown {
  fn text(self) -> Text { "{Time { micros: @low }}..{Time { micros: @high }}" }
}

pub Times is FromText {
  misfit = `must be a time or a rising range, such as "250ms" or "1ms..2s"`

  fn read(text: Str) -> Times? {
    // A third dot would be taken for a decimal point, so that "1ms...5s" ended at half a second.
    if text.contains("...") { return none }

    (first, last) = text.cut_text("..")
    low = (try Time.read(first)).micros
    high = (try Time.read(last else first)).micros
    if low <= high { Times { low, high } } else { none }
  }
}

expect Amounts.read("8..64") == Amounts { low: 8, high: 64 }
expect Amounts.read("8") == Amounts { low: 8, high: 8 }
expect Times.read("1.5ms..2s") == Times { low: 1500, high: 2_000_000 }

test "a range that falls, is negative or is incomplete is refused" {
  expect Amounts.read(each("9..8", "-1..8", "8..", "..8", "", "1..2..3", "1.5")) is none
  expect Times.read(each("2s..1s", "-1s", "5", "1s..", "")) is none
}

test "however its ends are joined, a range has them both or is refused" (low: u8, more: u16) {
  (high, joint) = (Int(low) + more, each("..", ".", "...", "....", " .. ", "..=", "..<", "-", " "))
  amounts = Amounts.read("{low}{joint}{high}")
  expect amounts == Amounts { low, high } or (amounts is none and joint != "..")

  (unit, micros) = each(("ms", 1000), ("s", 1_000_000), ("m", 60_000_000))
  times = Times.read("{low}ms{joint}{high}{unit}")
  expect times == Times { low: 1000 * Int(low), high: micros * high }
    or (times is none and joint != "..")
}

test "a draw reaches both ends of its range, and nothing outside it" {
  draws = List.filled_by(100, n => Amounts { low: 3, high: 5 }.draw(Dice.new(n)))
  expect Set.of(draws) == Set.of([3, 4, 5])
}
