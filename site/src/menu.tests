import test_tabs { css, open_tab, wait }

with test_tabs

test "the first screen has a muddy river beside the menu" {
  tab = open_tab("/")
  tab.resize(1280, 800)
  wait(1s)
  color = tab.color_at(css(".scene"), 900.0, 400.0)
  expect color.r > color.g > color.b
  expect tab.texts(css(".village small"))[2] == "2 channels, rising 0.4 m"
}

test "the chosen river goes in the address, and a link to it chooses it again" {
  tab = open_tab("/")
  tab.click("Kadamguri")
  tab.type("River number", "417")
  expect tab.address() == "/?village=kadamguri&river=417"
  tab.reload()
  expect tab.is_checked("Kadamguri") and tab.value("River number") == "417"
  tab.click("Set off")
  expect tab.is_visible("Out to Kadamguri") and tab.is_visible("4:00 until dark")
}

test "a mangled link gives the first river" {
  tab = open_tab("/?village=atlantis&river=0")
  expect tab.is_checked("Amtola") and tab.value("River number") == "12"
}

test "the good half of a mangled link is kept" {
  (link, village, number) = each(
    ("/?village=bogoli&river=10000", "Bogoli", "12"),
    ("/?village=atlantis&river=417", "Amtola", "417"),
  )
  tab = open_tab(link)
  expect tab.is_checked(village) and tab.value("River number") == number
}

test "she can't set off for a river that doesn't exist" {
  tab = open_tab("/")
  tab.type("River number", each("", "0", "10000", "twelve"))
  expect tab.is_disabled("Set off") and tab.is_visible("Choose a river from 1 to 9999.")
  tab.click("Pick another river")
  expect tab.is_enabled("Set off")
  expect tab.address() == "/?village=amtola&river={tab.value("River number")}"
}
