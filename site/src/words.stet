// How figures are written.

// A line never breaks at this space, so a number stays with its unit.
pub const tie = "\u{a0}"

pub fn grams(amount: Int) -> Text { "{amount}{tie}g" }
pub fn meters(centimeters: Int) -> Text { "{centimeters / 100}.{centimeters / 10 % 10}{tie}m" }

pub fn seconds(milliseconds: Int) -> Text {
  "{milliseconds / 1000}.{milliseconds / 100 % 10}{tie}s"
}

expect grams(72) == "72\u{a0}g"
expect meters(1299) == "12.9\u{a0}m" and meters(3) == "0.0\u{a0}m"
expect seconds(61_096) == "61.0\u{a0}s"
