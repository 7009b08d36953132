// Which puzzles have had the gardener's third answer, and so can't earn a star.
import storage
import widgets/toasts

import ../rules/place { Place }
import ./stars { has_star }

// Each helped puzzle has its own key, which is never removed, so no tab can undo another's save.
const key_prefix = "helped/"

// The slugs of the helped puzzles. Those that the browser wouldn't save still count in this tab.
var saved = read_saved()
var unsaved: List<Text> = []

live other_tabs = storage.watch(key_prefix, on.outside_change: sync_help_and_stars())

// A level that has its star keeps it, so help there doesn't count.
pub fn is_helped(place: Place) -> Bool {
  (@saved.has(place.slug()) or @unsaved.has(place.slug())) and not has_star(place)
}

pub fn would_cost_star(place: Place) -> Bool { not (is_helped(place) or has_star(place)) }

pub fn record(place: Place) {
  if not would_cost_star(place) { return }
  @unsaved.push(place.slug())
  sync_help_and_stars()
  if @unsaved.has(place.slug()) {
    toasts.show(
      "The gardener’s help couldn’t be saved, so only this tab knows of it.",
      kind: :error,
    )
  }
}

// Each question, change and win calls this, since the browser never says when it has room again.
// It tries to save the unsaved help, and then rereads both things that `is_helped` goes by, which
// a frozen tab may have missed.
pub fn sync_help_and_stars() {
  @unsaved.retain(slug => not Storage.set(:local, key_prefix + slug, "true"))
  @saved = read_saved()
  stars.reread()
}

fn read_saved() -> List<Text> {
  Storage.keys(:local).filter_map(key => key.strip_prefix(key_prefix))
}
