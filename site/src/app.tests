import test_tabs { css, open_tab, wait }

with test_tabs

// The call takes 6.12 seconds, as does a chorus. A turn takes 2.04, and the amen 4.59.
test "the choir climbs the stairs as the song goes on" {
  tab = open_tab("/")
  expect tab.texts(css(".stair")) == ["Home", "?"]
  tab.click("Hear the choir")
  expect tab.is_visible("This is home.") and tab.texts(css(".sung")) == ["Home…"]
  wait(7s)
  expect tab.is_visible("The first key")
  wait(6s)
  expect tab.is_visible("Going up…") and tab.texts(css(".occupied")) == ["Home"]
  wait(2s)
  expect tab.is_visible("Lift 1 of 1") and tab.texts(css(".occupied")) == ["?"]
  wait(9s)
  expect tab.is_visible("Still got it?")
  wait(2s)
  expect tab.is_visible("Where was home?")
}

test "stopping sends the choir back to the first step, and asks for no answer" {
  tab = open_tab("/")
  tab.click("Hear the choir")
  wait(15s)
  tab.click("Stop")
  wait(1m)
  expect tab.is_visible("Hear the choir") and tab.texts(css(".occupied")) == ["Home"]
}
