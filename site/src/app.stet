import widgets/tooltips
import ./game
import ./ui/picture { Picture }
import ./ui/story { Story }
import ./ui/vote { Vote }

view Page() {
  <main class="light">
    <Picture/>
    <div class="desk">
      <Story/>
      if game.parade.question() is some(question) { <Vote question={question}/> }
    </div>
    <tooltips.Tooltips/>
  </main>
}
