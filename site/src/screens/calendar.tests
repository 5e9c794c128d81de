import test_tabs { becomes_true, css, open_tab }

with test_tabs

test "the totals count only the accepted nights and the runs that are in view" {
  tab = open_tab("/calendar")
  expect tab.texts(css("h1")) == ["1 Mar to 28 Mar"]

  // The two parties that came in February have two nights each in March.
  expect tab.texts(css(".stats div")) == [
    "Cabin nights sold 31 of 140 2 unsellable",
    "Guests pay $10,450 not counting offers",
    "The boat costs $2,340 9 runs",
    "You keep $8,110 before other costs",
  ]

  tab.click("Later →")
  expect tab.texts(css("h1")) == ["15 Mar to 11 Apr"]
  expect tab.texts(css(".lane .bar")) == ["Luc Dubois 2", "Grace Whitfield 4"]
  expect tab.texts(css(".stats dd:first-of-type")) == ["4 of 140", "$1,760", "$260", "$1,500"]
}

test "anyone can be found in the table, with the dates that they have now" {
  tab = open_tab("/calendar")
  expect tab.count(css("tbody tr")) == 14
  tab.type(css("input[type=search]"), "dubois")
  expect becomes_true(1s, () => tab.count(css("tbody tr")) == 1)
  expect tab.texts(css("tbody tr"))
    == ["Luc Dubois On offer 2 Mar 14, 2027 Mar 19, 2027 Arara $1,100"]
  tab.click(css("tbody a"))
  expect tab.is_visible("They said yes")
}
