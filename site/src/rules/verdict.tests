import ../playing { reckless }
import ./mills { played }

test "a line can't break between the verdict's distance and its unit" {
  expect verdict_on(played(0, reckless)).contains("3.4\u{a0}m")
}
