import test_tabs { BrowserTab, css, wait }
import ../player { fill_dragon, open_after, reach_baths }

with test_tabs

fn is_block_in_view(tab: BrowserTab, width: Int) -> Bool {
  block = tab.bounding_box(css("[aria-current]"))
  0.0 <= block.x and block.x + block.width <= F64(width) + 1.0
}

test "the map still shows the dragon's block once the window is narrower" {
  tab = fill_dragon()
  tab.resize(390, 844)
  wait(1s)
  expect is_block_in_view(tab, 390)
}

test "the dragon's block is in view at any point of the walk, however the phone is turned" {
  set_time_limit(120s)
  tab = open_after("A".repeat(each(0, 6, 12, 18, 20)))
  for (width, height) in [(844, 390), (390, 844), (844, 390), (320, 568)] {
    tab.resize(width, height)
    wait(250ms)
    expect is_block_in_view(tab, width)
  }
}

test "the map shows the way that the dragon came" {
  tab = reach_baths()
  expect tab.texts(css(".place.taken")) == ["Your doorstep", "Firework Shop", "Bathhouse"]
  expect tab.texts(css(".place.missed")) == ["Bakery", "Bell Tower"]
  expect tab.texts(css("[aria-current] .block")) == ["Block 3 8 legs"]
}
