// Each puzzle's hedges are kept twice. The tab's copy lets two tabs try different layouts. The
// shared copy is the layout that was changed last in any tab, and outlasts them all.
import browser
import json
import storage
import widgets/toasts

import ../rules/island { Plot }
import ../rules/place { Place }

pub fn read(place: Place) -> List<Plot> {
  read_tab_copy(place.slug()) else read_shared_copy(place.slug()) else []
}

pub fn save(place: Place, planted: List<Plot>) {
  save_tab_copy(place.slug(), planted)
  save_shared_copy(place.slug(), planted)
}

// This has the puzzles that this tab has changed, by slug. Browsers already have it under this key.
live tab_copies = storage.slot("drafts", Map<Text, List<Plot>>(), area: :tab)

// A page in Chromium's back/forward cache may remember the tab's storage as it was, even through a
// reload. Any message here drops such a page from the cache, so that Back loads it afresh.
var cached_pages = BroadcastChannel("hedges")

fn read_tab_copy(slug: Text) -> List<Plot>? {
  // Another page of this tab may have saved some, while this one was in the browser's cache.
  @tab_copies.read_again()
  @tab_copies.value.get(slug)
}

fn save_tab_copy(slug: Text, planted: List<Plot>) {
  @tab_copies.change(it => it[slug] = planted)
  if not @tab_copies.has_failed { @cached_pages.post_message(none) }
}

// Each puzzle has its own key, so saving one can't disturb another, even from two tabs at once.
fn shared_key(slug: Str) -> Text { "hedges/{slug}" }

fn read_shared_copy(slug: Str) -> List<Plot>? {
  text = try Storage.get(:local, shared_key(slug))
  planted = json.decode_saved<List<Plot>>(text) catch _ { return none }
  planted
}

// This is false while saves of shared copies are failing, so that the player is told just once.
var is_saving = true

fn save_shared_copy(slug: Str, planted: List<Plot>) {
  was_saving = @is_saving
  @is_saving = Storage.set(:local, shared_key(slug), json.encode(planted))
  if was_saving and not @is_saving {
    toasts.show("Your hedges couldn’t be saved, so closing this tab will lose them.", kind: :error)
  }
}

// An earlier version of the page saved only the tab's copies, so closing it would lose them. They
// never replace a shared copy, since opening the page isn't a change.
task share_old_tab_copies {
  for slug, planted in @tab_copies.value {
    if Storage.get(:local, shared_key(slug)) is none { save_shared_copy(slug, planted) }
  }
}
