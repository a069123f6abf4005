import test_tabs { open_tab, role }

with test_tabs

test "the dragon sets out on two legs" {
  tab = open_tab("/")
  expect tab.is_visible(role(:img, "A parade dragon on 2 legs"))
}
