// The map that's kept in the browser. The claims in app.stet make these two functions the only ways
// to change it.
import storage
import ./rules/answer { Answer }
import ./rules/chart { Arrow, Chart }

live saved = storage.slot("woodpecker-map", Chart())
pub live chart = @saved.value

// The slot leaves such a map alone until the next save, which sets it aside.
pub live is_unreadable = @saved.is_unreadable

// Returns the arrow that the answer added, if it added one.
pub fn record(answer: Answer) -> Arrow? {
  if answer.tapped is none { return none }
  @saved.change(it => it.record(answer))
}

pub fn erase() { @saved.set(Chart()) }
