// Wishes, as they're shown on answers and on people.
import icons { Icon }
import ../rules/people { Person }
import ../rules/wishes { Wish }

pub view WishIcon(wish: Wish) {
  <Icon
    name={match wish {
      :food => icons.soup
      :music => icons.music
      :mischief => icons.flame
      :applause => icons.sparkles
      :calm => icons.leaf
      :haste => icons.rabbit
    }}
  />
}

pub view Offers(wishes: List<Wish>) {
  <span class="wishes">
    if wishes.is_empty() { "Offers nothing" }
    for wish in wishes {
      <span class="wish"><WishIcon wish={wish}/>{wish.name}</span>
    }
  </span>
}

pub view Tastes(person: Person) {
  <span class="tastes">
    "Loves " <b>{person.loves.name}</b> ", likes " <b>{person.likes.name}</b> ", hates "
    <b>{person.hates.name}</b>
  </span>
}
