// The looks that came before a run's second one, and which of them count.
import ./look { Look }
import ./retention { Span }

// The looks are oldest first, and the last is this run's first. Without a history it's the only
// one, and there's no window.
pub data Past { looks: List<Look>, window: Span? } where looks.size > 0

pub fn Past.first_look(self) -> read Look { @looks[@looks.size - 1] }

// The window ends at the second look, and this run's first always counts as within it.
pub spec fn Past.is_within_window(self, at: Int, second: Look) -> Bool {
  seen = @looks.get(at) else return false
  at == @looks.size - 1 or (@window is some(window) and second.ended_at - seen.ended_at <= window)
}

pub fn Past.is_recent(self, at: Size, second: Look) -> Bool {
  require at < @looks.size
  claim result == @is_within_window(at, second)

  if at == @looks.size - 1 { return true }
  window = @window else return false
  second.ended_at - @looks[at].ended_at <= window
}
