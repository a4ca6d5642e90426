import ./sound/drumming
import ./sound/speaker { Speaker, WebSpeaker }
import ./views/forest { Forest }
import ./views/tree { Tree }

with Speaker = WebSpeaker {}

view Page() {
  <div class="app light" on.keydown={drumming.peck()}>
    <Forest/>
    <header class="masthead"><h1>"Answer the Woodpecker"</h1></header>
    <main class="woods">
      <Tree voice={:woodpecker} label="The woodpecker, on the left tree"/>
      <Tree voice={:you} label="Your bird, on the right tree"/>
    </main>
  </div>
}
