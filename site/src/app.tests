import test_tabs { css, open_tab }

test "the first example is drawn" with test_tabs {
  tab = open_tab("/")
  expect tab.count(css(".cabinet")) == 20
  expect tab.attribute(css("[data-part=wanted]"), "transform") == "translate(560 60)"
  expect tab.texts(css(".limit")) == ["max 250 kg"]
}
