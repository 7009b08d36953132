// What the browser keeps for the player.
import browser
import json
import storage
import widgets/toasts

import ../rules/almanac { levels }
import ../rules/design { Design }
import ../rules/island { Plot }
import ../rules/place { Place }
import ../rules/record { Record, award }

const first_design = Design { population: 6, world: 0b010101, hedges: [] }

live design_code = storage.slot("design", first_design.code())
live record_slot = storage.slot("record", Record {})
live helped_record_slot = storage.slot("helped_record", Record {})

// The hedges of the puzzles that this tab has changed, so that two tabs can try different ones.
live drafts = storage.slot("drafts", Map<Text, List<Plot>>(), area: :tab)

// A page in Chromium's back/forward cache may keep an old copy of the tab's storage, even through a
// reload. Any message here drops such a page from the cache, so that Back loads it afresh.
var cached_pages = BroadcastChannel("hedges")

// This is false while saves of hedges are failing, so that the player is told just once.
var is_saving = true

// The slugs of the puzzles that have had a third answer. Those that couldn't be saved still count.
var saved_help = read_help()
var unsaved_help: List<Text> = []

pub live awards = levels.map(level => award(level, @record_slot.value, @helped_record_slot.value))
pub live own_design = Design.from_code(@design_code.value) else first_design

pub fn record_win(place: Place, hedges: Int) {
  catch_up()
  level = place.as_level() else return
  if is_helped(place) {
    @helped_record_slot.change(it => it.add(level.title, hedges))
  } else {
    @record_slot.change(it => it.add(level.title, hedges))
  }
}

fn has_star(place: Place) -> Bool {
  place.as_level() is some(level) and @record_slot.value.has_par(level)
}

// A level that has its star keeps it, so help there doesn't count.
pub fn is_helped(place: Place) -> Bool {
  (@saved_help.has(place.slug()) or @unsaved_help.has(place.slug())) and not has_star(place)
}

pub fn would_help_cost_star(place: Place) -> Bool { not (is_helped(place) or has_star(place)) }

pub fn keep_help(place: Place) {
  if not would_help_cost_star(place) { return }
  @unsaved_help.push(place.slug())
  catch_up()
  if @unsaved_help.has(place.slug()) {
    toasts.show(
      "The gardener’s help couldn’t be saved, so only this tab knows of it.",
      kind: :error,
    )
  }
}

// Each helped puzzle has its own key, which is never removed, so no tab can undo another's save.
const help_prefix = "helped/"

live help_from_other_tabs = storage.watch(help_prefix, on.outside_change: catch_up())

fn read_help() -> List<Text> {
  Storage.keys(:local).filter_map(key => key.strip_prefix(help_prefix))
}

// Saves any help that's waiting, and reads the help and stars that a frozen tab may have missed.
pub fn catch_up() {
  @unsaved_help.retain(slug => not Storage.set(:local, help_prefix + slug, "true"))
  @saved_help = read_help()
  @record_slot.read_again()
}

pub fn draft_for(place: Place) -> List<Plot> {
  // Another page of this tab may have saved some, while this one was in the browser's cache.
  @drafts.read_again()
  @drafts.value.get(place.slug()) else latest_hedges(place.slug()) else []
}

pub fn keep_draft(place: Place, planted: List<Plot>) {
  @drafts.change(it => it[place.slug()] = planted)
  if not @drafts.has_failed { @cached_pages.post_message(none) }
  keep_latest_hedges(place.slug(), planted)
  catch_up()
}

// An earlier version of the page saved hedges for the tab alone, so closing it would lose them.
// They never replace a puzzle's latest hedges, since opening the page isn't a change.
task rescue_drafts {
  for slug, planted in @drafts.value {
    if Storage.get(:local, latest_key(slug)) is none { keep_latest_hedges(slug, planted) }
  }
}

// The layout that was changed last, in whichever tab. Each puzzle has its own key, so saving one
// can't disturb another, even from two tabs at once.
fn latest_key(slug: Str) -> Text { "hedges/{slug}" }

fn latest_hedges(slug: Str) -> List<Plot>? {
  text = try Storage.get(:local, latest_key(slug))
  planted = json.decode_saved<List<Plot>>(text) catch _ { return none }
  planted
}

fn keep_latest_hedges(slug: Str, planted: List<Plot>) {
  was_saving = @is_saving
  @is_saving = Storage.set(:local, latest_key(slug), json.encode(planted))
  if was_saving and not @is_saving {
    toasts.show("Your hedges couldn’t be saved, so closing this tab will lose them.", kind: :error)
  }
}

// A tab that was frozen may have missed a newer island. That one then stands, and is shown.
pub fn keep_design(design: Design) {
  (last_seen, code) = (@design_code.value, design.code())
  @design_code.change(it => if it == last_seen { it = code })
}
