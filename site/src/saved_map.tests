import json
import test_tabs { BrowserTab, css, wait }
import ./player { FakeSpeaker, answer_with, listen, open_page, tap_gaps }
import ./rules/helpers { shares }
import ./sound/speaker { Speaker }

with test_tabs, Speaker = FakeSpeaker {}

type Step =
  | echo
  | march
  | drop_a_knock
  | add_a_tap
  | pause_before_it_is_judged
  | reload
  | think_of_erasing
  | erase

type Steps = List<Step> where it.size <= 6

fn stored_arrows(tab: BrowserTab) -> List<Arrow> {
  text = tab.stored(:local, "woodpecker-map") else return []
  json.decode<Chart>(text).arrows
}

// Each step begins and ends on the map's screen.
fn take_step(tab: BrowserTab, step: Step, edit model: List<Arrow>) {
  if step == :reload {
    tab.reload()
    return tab.click("Your map")
  }

  if step is :think_of_erasing | :erase {
    if model.is_empty() { return }
    tab.click("Erase the map")
    tab.click(if step == :erase { "Erase" } else { "Cancel" })
    if step == :erase { model = [] }
    return
  }

  gaps = listen(tab, "Answer the woodpecker")
  heard = shares(gaps[0] / 2, gaps[1] / 2)
  expect not model.any(arrow => arrow.heard == heard)
  match step {
    :echo => {
      answer_with(tab, gaps)
      model.push(Arrow { heard, tapped: heard, score: 100 })
    }
    :march => {
      answer_with(tab, [400, 400, 400])
      error = F64(gaps.sum(gap => (gap - 560).abs())) / 1680.0
      score = (100.0 - 200.0 * error).round().to_int_clamped(0, 100)
      model.push(Arrow { heard, tapped: shares(280, 280), score })
    }
    :drop_a_knock => answer_with(tab, gaps[..2])
    :add_a_tap => answer_with(tab, gaps + [500])
    else => {
      tap_gaps(tab, gaps)
      tab.press("escape")
      wait(3s)
    }
  }

  tab.click("Your map")
}

test "the saved map is a plain list of the complete answers since it was erased" (steps: Steps) {
  tab = open_page()
  tab.set_frame_rate(1)
  tab.click("Your map")
  var model = List<Arrow>()
  for step in steps {
    take_step(tab, step, edit model)
    expect stored_arrows(tab) == model and tab.count(css(".arrow")) == model.size
  }
}
