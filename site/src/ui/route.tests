import test_tabs { BrowserTab, css, wait }
import ../player { fill_dragon }

with test_tabs

fn is_block_in_view(tab: BrowserTab, width: Int) -> Bool {
  block = tab.bounding_box(css("[aria-current]"))
  0.0 <= block.x and block.x + block.width <= F64(width) + 1.0
}

test "the map still shows the dragon's block once the window is narrower" {
  tab = fill_dragon()
  tab.resize(390, 844)
  wait(1s)
  expect is_block_in_view(tab, 390)
}
