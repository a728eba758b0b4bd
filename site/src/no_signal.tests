// Opening with no signal. test/weak-signal.mjs tries a host that stalls or fails.
import test_tabs { css }
import ./driving { open_with, shut_count }

with test_tabs

test "the page opens again with no signal" {
  tab = open_with(["4.2", "4.1"])
  count = tab.bounding_box(css(".count strong"))
  tab.set_network(:offline)
  tab.reload()
  expect shut_count(tab) == "1"

  // Its styles have come too. Measuring also moves this test to Chromium.
  expect tab.bounding_box(css(".count strong")) == count
}
