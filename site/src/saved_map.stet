// The map that's kept in the browser. The claims in app.stet make these three functions the only
// ways to change it.
import storage
import ./rules/answer { Answer }
import ./rules/chart { Arrow, ArrowErased, Chart }
import ./rules/echo { Finished }

const map_key = "woodpecker-map"

live saved = storage.slot(map_key, Chart())
pub live chart = @saved.value

// The slot leaves such a map alone until the next save, which sets it aside.
pub live is_unreadable = @saved.is_unreadable

// Returns the arrow that the answer added, if it added one.
pub fn record(answer: Answer) -> Arrow? {
  if answer.tapped is none { return none }
  @saved.change(it => it.record(answer))
}

pub fn keep(finished: Finished) {
  @saved.change(it => it.keep(finished)) catch ArrowErased(_) { return }
}

// The slot keeps its copies under keys such as "woodpecker-map.unread". The map itself is removed
// first too, since saving over it could make another copy, or fail for lack of room.
pub fn erase() {
  for key in Storage.keys(:local) {
    if key == map_key or key.starts_with("{map_key}.") { _ = Storage.set(:local, key, none) }
  }

  @saved.set(Chart())
}
