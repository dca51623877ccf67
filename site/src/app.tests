import test_tabs { BrowserTab, css, open_tab, wait }

with test_tabs

fn hold(tab: BrowserTab, key: Str, time: Duration) {
  tab.key_down(key)
  wait(time)
  tab.key_up(key)
}

fn gauge(tab: BrowserTab, id: Str) -> List<Text> { tab.texts(css("#{id} b, #{id} small")) }

test "letting out moves fleece into the yarn, and a tuft adds to the supply" {
  tab = open_tab("/")
  expect gauge(tab, "fleece") == ["650", "132 of 782 spun"]
  expect gauge(tab, "pull") == ["50 g", "Weakest holds 198 g"]
  expect tab.texts(css("#length, #tufts")) == ["1.2 m", "0 of 3"]

  // With its braking, this ends partway through the twentieth stretch, and the first is a slub.
  wait(2s)
  hold(tab, "down", 1900ms)
  wait(2s)
  expect tab.texts(css("#length, #tufts")) == ["3.2 m", "1 of 3"]
  expect gauge(tab, "pull") == ["50 g", "Weakest holds 180 g"]
  expect gauge(tab, "fleece") == ["842", "340 of 1182 spun"]  // 132 + 18 + 19 × 10
}
