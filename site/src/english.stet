// Plain English that both the story and the page need.

pub fn list_in_words(items: [Str]) -> Text {
  last = items.size - 1
  if last < 1 { items.join("") } else { "{items[..last].join(", ")} and {items[last]}" }
}

expect list_in_words(["a duck"]) == "a duck"
expect list_in_words(["a duck", "a spear", "a cake"]) == "a duck, a spear and a cake"
