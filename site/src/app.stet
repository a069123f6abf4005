import widgets/tooltips
import widgets/tooltips
import ./game
import ./ui/clock { Time }
import ./ui/picture { Picture }
import ./ui/roster { Roster }
import ./ui/route { Route }
import ./ui/story { Story }
import ./ui/vote { Vote }

view Page() {
  <main class="light">
    <header class="masthead">
      <h1>"The Dragon Votes"</h1>
      <Time/>
    </header>
    <Picture/>
    <Route/>
    <div class="desk">
      <Story/>
      if game.parade.question() is some(question) { <Vote question={question}/> }
      <aside><Roster/></aside>
    </div>
    <tooltips.Tooltips/>
  </main>
}
