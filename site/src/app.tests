import test_tabs { css, open_tab, wait }

with test_tabs

test "holding the down arrow lets out a meter of yarn each second" {
  tab = open_tab("/")
  expect tab.texts(css("#length")) == ["1.2 m"]
  tab.key_down("down")
  wait(1900ms)  // With its braking, that ends partway through the twentieth stretch.
  tab.key_up("down")
  wait(1s)
  expect tab.texts(css("#length")) == ["3.2 m"]
}
