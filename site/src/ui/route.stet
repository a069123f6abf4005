// The map: every block, the places in it, and whose errands are there.
import ../art/figures { color_of }
import ../game
import ../rules/by_laws { fork_under }
import ../rules/obstacles { Obstacle }
import ../rules/outcome { legs_to_reach_window }
import ../rules/questions { Road, Side }

// This is in pixels, as in route.css.
const narrowest_column = 156

pub view Route() {
  live parade = game.parade
  live column = @parade.block() + if @parade.step == :arrived { 1 } else { 0 }

  // On a narrow screen the map scrolls, and keeps up with the dragon.
  task follow_dragon {
    restart on @column

    loop {
      await next_draw()
      Window.scroll("route", @column * narrowest_column - 20, 0)

      // A phone's height changes as it's scrolled, and that shouldn't move the map.
      width = Window.size().0
      while Window.size().0 == width { await Window.wait_for(["resize"]) }
    }
  }

  <ol id="route" class="route" aria-label="The way to Grandmother's" tabindex="0">
    for block, obstacle in Obstacle.all key block {
      <li
        aria-current={
          if @parade.block() == block and @parade.step != :arrived { "step" } else { none }
        }
      >
        <span class="block">"Block {block + 1} " <small>"{obstacle.legs} legs"</small></span>
        if block == 0 {
          <span class="place taken">"Your doorstep"</span>
        } else {
          for side in Side.all {
            <Stop
              road={fork_under(@parade.by_laws, @parade.town.forks[block - 1]).on(side)}
              block={block}
            />
          }
        }
      </li>
    }
    <li aria-current={if @parade.step == :arrived { "step" } else { none }}>
      <span class="block">"The window " <small>"{legs_to_reach_window} legs"</small></span>
      <span class="place">"Grandmother"</span>
    </li>
  </ol>
}

view Stop(road: Road, block: Int) {
  live is_taken = game.parade.route.has(road.to)
  live waiting = game.parade.dragon.guests.filter(guest => {
    guest.person.errand == road.to and guest.errand is :wanted | :promised
  })

  <span
    class="place"
    class.taken={@is_taken}
    class.missed={block <= game.parade.block() and not @is_taken}
  >
    {road.to.title}
    for guest in @waiting {
      <span
        class="pin"
        class.promised={guest.errand == :promised}
        role="img"
        aria-label="{guest.person.title}'s errand"
        data-tip="{guest.person.title}'s errand"
        style.background-color={color_of(guest.person.folk)}
      ></span>
    }
    if block > game.parade.block() { <small>" {road.minutes}′"</small> }
  </span>
}
