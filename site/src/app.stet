import ./keys
import ./sound/speaker { Speaker, WebSpeaker }
import ./views/forest { Forest }
import ./views/woods { Woods }

with Speaker = WebSpeaker {}

view Page() {
  <div class="app light" on.keydown={keys.press_key(event)}>
    <Forest/>
    <header class="masthead"><h1>"Answer the Woodpecker"</h1></header>
    <main><Woods/></main>
  </div>
}
