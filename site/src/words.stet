// How figures are written.

pub fn meters(centimeters: Int) -> Text { "{centimeters / 100}.{centimeters / 10 % 10} m" }
pub fn seconds(milliseconds: Int) -> Text { "{milliseconds / 1000}.{milliseconds / 100 % 10} s" }

expect meters(1299) == "12.9 m" and meters(3) == "0.0 m"
expect seconds(61_096) == "61.0 s"
