// The Dragon Votes. The rules are in rules/, the narrator in story/, the drawing in art/, and the
// parts of the page in ui/.
import icons { Icon }
import widgets/dialog
import widgets/tooltips
import ./game
import ./ui/by_laws { ByLaws }
import ./ui/clock { Time }
import ./ui/dialogs { Help, WholeStory }
import ./ui/drums
import ./ui/ending { Ending, Goals }
import ./ui/notices { RulesChanged, SaveDamaged }
import ./ui/picture { Picture }
import ./ui/roster { Roster }
import ./ui/route { Route }
import ./ui/story { Story }
import ./ui/vote { Vote }

// No control, on any screen, throws a story away unless the player has said yes to that.
claim before game.start(_, _) { dialog.confirm returned true }
claim never uses Storage.set except [game.start, game.call_vote, game.go_on]

type Reading = whole_story | help

var reading: Reading? = none

view Page() {
  <main class="light">
    <Masthead/>
    <Picture/>
    if game.diary.is_current() { <Afternoon/> } else { <RulesChanged/> }
    if @reading == :whole_story { <WholeStory on.close={@reading = none}/> }
    if @reading == :help { <Help on.close={@reading = none}/> }
    <dialog.ConfirmDialog/>
    <tooltips.Tooltips/>
  </main>
}

view Afternoon() {
  <Route/>
  if game.is_save_damaged { <SaveDamaged/> }
  <div class="desk">
    <Story/>
    if game.parade.question() is some(question) {
      <Vote question={question}/>
    } else {
      <Ending on.read={@reading = :whole_story}/>
    }
    if not game.parade.by_laws.is_empty() { <ByLaws/> }
    <aside>
      <Roster/>
      if game.parade.step != :arrived { <Goals/> }
    </aside>
  </div>
}

view Masthead() {
  <header class="masthead">
    <h1>"The Dragon Votes"</h1>
    if game.diary.is_current() { <Time/> }
    <div class="tools">
      if game.diary.is_current() {
        <Tool label="The story so far" icon={icons.book_open} on.click={@reading = :whole_story}/>
      }
      <Tool
        label="Drums"
        icon={if drums.is_on { icons.volume_2 } else { icons.volume_x }}
        aria-pressed={drums.is_on}
        on.click={drums.toggle()}
      />
      <Tool label="How to play" icon={icons.circle_help} on.click={@reading = :help}/>
      <Tool
        label="Start again"
        icon={icons.rotate_ccw}
        on.click={_ = await game.ask_to_start(game.diary.town)}
      />
    </div>
  </header>
}

view Tool(label: Str, icon: icons.Drawing, ...button) {
  <button class="icon" aria-label={label} data-tip={label} ...><Icon name={icon}/></button>
}
