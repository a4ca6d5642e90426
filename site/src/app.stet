import ./views/forest { Forest }
import ./views/tree { Tree }

view Page() {
  <div class="app light">
    <Forest/>
    <header class="masthead"><h1>"Answer the Woodpecker"</h1></header>
    <main class="woods">
      <Tree bird={:woodpecker}/>
      <Tree bird={:you}/>
    </main>
  </div>
}
