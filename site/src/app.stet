import widgets/tabs
import ./keys
import ./screens { Screen }
import ./sound/speaker { Speaker, WebSpeaker }
import ./views/forest { Forest }
import ./views/map { MapScreen }
import ./views/woods { Woods }

with Speaker = WebSpeaker {}

view Page() {
  <div class="app light" on.keydown={if screens.screen == :woods { keys.press_key(event) }}>
    <Forest/>
    <header class="masthead">
      <h1>"Answer the Woodpecker"</h1>
      <tabs.Tabs
        id="screens"
        aria-label="Screens"
        items={Screen.all}
        selected={screens.screen}
        on.select={screens.show(value)}
      >
        view label(screen) { {screen.label} }
      </tabs.Tabs>
    </header>
    <main>
      <tabs.Panel id="screens">
        match screens.screen {
          :woods => <Woods/>
          :map => <MapScreen/>
        }
      </tabs.Panel>
    </main>
  </div>
}
