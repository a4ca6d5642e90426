import widgets/dialog
import widgets/tabs
import ./keys
import ./rules/chart { Chart }
import ./saved_map
import ./screens { Screen }
import ./sound/speaker { Speaker, WebSpeaker }
import ./views/forest { Forest }
import ./views/map { MapScreen }
import ./views/woods { Woods }

with Speaker = WebSpeaker {}

// Nothing writes to the browser's storage, except to record an answer, keep an echo or erase the
// map.
claim never uses Storage.set except [saved_map.record, saved_map.keep, saved_map.erase]

// Each write follows an arrow or a finished echo that has just been added, or the player's yes.
claim before Storage.set(_, _, _) { has_reason_to_save() }
claim before Storage.set_if_unchanged(_, _, _, _) { has_reason_to_save() }

spec fn has_reason_to_save() -> Bool {
  Chart.record returned some(_) or Chart.keep returned _ or dialog.confirm returned true
}

// The map is erased only once the player has agreed.
claim before saved_map.erase() { dialog.confirm returned true }

view Page() {
  <div class="app light" on.keydown={if screens.screen == :woods { keys.press_key(event) }}>
    <Forest/>
    <header class="masthead">
      <h1>"Answer the Woodpecker"</h1>
      <tabs.Tabs
        id="screens"
        aria-label="Screens"
        items={Screen.all}
        selected={screens.screen}
        on.select={screens.show(value)}
      >
        view label(screen) { {screen.label} }
      </tabs.Tabs>
    </header>
    <main>
      if saved_map.is_unreadable {
        <p class="unreadable" role="status">
          "Your saved map can’t be read. The next answer that’s mapped starts a new map, and the old one is set aside."
          if not saved_map.chart.arrows.is_empty() {
            " The new one keeps the arrows that this tab still shows."
          }
        </p>
      }
      <tabs.Panel id="screens">
        match screens.screen {
          :woods => <Woods/>
          :map => <MapScreen/>
        }
      </tabs.Panel>
    </main>
  </div>
}
