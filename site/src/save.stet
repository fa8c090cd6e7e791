// What the browser remembers: each kitchen as it was left, the fewest paces for each dinner, the
// draft, and the player's own dinners.
import json { Json }
import ./menu { Dish, Pick }
import ./rules/design { Design }
import ./rules/finishing { is_finished }
import ./rules/kitchen { Kitchen }
import ./rules/unit { Unit }

pub data Played { layout: List<Unit> = [], best_paces: Int? = none }
pub Played is Json

// The first three fields are about the ten. `latest_design` takes the place of `latest` while
// that's the draft or one of the player's own. Those have no ids, since a dinner is known by all
// that it is.
pub data Saved {
  latest: Dish = :toast,
  layouts: Map<Dish, List<Unit>> = Map(),
  best_paces: Map<Dish, Int> = Map(),
  latest_design: Pick? = none,
  draft: Design? = none,
  own: Map<Design, Played> = Map(),
}

pub Saved is Json

pub fn Saved.has(self, pick: Pick) -> Bool {
  match pick {
    :dish(_) => true
    :own(dinner) => @own.has(dinner)
    :draft => @draft is not none
  }
}

// What a reload opens.
pub fn Saved.to_open(self) -> Pick {
  if @latest_design is some(pick) and @has(pick) { pick } else { :dish(@latest) }
}

pub fn Saved.played(self, pick: Pick) -> Played {
  match pick {
    :dish(dish) => Played { layout: @layouts.get(dish) else [], best_paces: @best_paces.get(dish) }
    :own(dinner) => @own.get(dinner) else Played {}
    :draft => Played {}
  }
}

// This and the next two do nothing if the dinner has gone, so no tab can bring it back by accident.
pub fn Saved.record_visit(edit self, pick: Pick) {
  if pick is :dish(dish) {
    (@latest, @latest_design) = (dish, none)
  } else if @has(pick) {
    (@latest, @latest_design) = (:toast, pick)
  }
}

pub fn Saved.record_layout(edit self, pick: Pick, units: [Unit]) {
  match pick {
    :dish(dish) => @layouts[dish] = units
    :own(dinner) => if edit @own.get(dinner) is some(played) { played.layout = units }
    :draft => {}
  }
}

spec fn is_wholly_fitted(pick: Pick, kitchen: Kitchen) -> Bool {
  pick.puzzle() is some(puzzle) and every unit in puzzle.answer { kitchen.units.has(unit.kind) }
}

// `kitchen` is the one that served the dinner.
pub fn Saved.record_dinner(edit self, pick: Pick, kitchen: Kitchen, paces: Int) {
  // Nobody scores by leaving out a unit that the chef had to fit.
  claim if not is_wholly_fitted(pick, kitchen) { self == old self }

  // Any other dinner counts. A best count never gets worse, and is either the old one or the new.
  claim if is_wholly_fitted(pick, kitchen) and old @has(pick) {
    @played(pick).best_paces == min(paces, old @played(pick).best_paces else paces)
  }

  puzzle = pick.puzzle() else return
  if not kitchen.waiting(puzzle.kinds()).is_empty() { return }
  best = min(paces, @played(pick).best_paces else paces)
  match pick {
    :dish(dish) => @best_paces[dish] = best
    :own(dinner) => if edit @own.get(dinner) is some(played) { played.best_paces = best }
    :draft => {}
  }
}

// If that very dinner is already there, it keeps its progress.
pub fn Saved.add(edit self, dinner: Design) {
  if is_finished(dinner) and not @own.has(dinner) { @own[dinner] = Played {} }
}

pub fn Saved.record_finish(edit self, dinner: Design) {
  @add(dinner)
  if @draft == dinner and @own.has(dinner) { @draft = none }
}

pub fn Saved.delete(edit self, dinner: Design) {
  @own.retain((other, _) => other != dinner)
  if @latest_design == Pick.own(dinner) { @latest_design = none }
}

pub fn read_save(text: Str) -> Saved? {
  // Whatever the text holds, no dinner comes out with a best count that no cook could have walked.
  claim if result is some(sound) {
    every pick: Pick {
      if sound.played(pick).best_paces is some(paces) { paces >= 1 }
    }
  }

  var saved = json.try_decode<Saved>(text) else try salvage(text)
  if saved.draft is some(draft) and not draft.is_sound() { saved.draft = none }
  saved.own.retain((dinner, _) => is_finished(dinner))
  saved.best_paces.retain((_, paces) => paces >= 1)
  for _, edit played in saved.own {
    if played.best_paces is some(paces) and paces < 1 { played.best_paces = none }
  }

  saved
}

// Reads each entry by itself, so that one that's damaged costs no other. It's none unless the text
// is a JSON object, and the slot then sets that text aside.
fn salvage(text: Str) -> Saved? {
  options = json.Options { allow_duplicates: true, keep_deeper_raw: true }
  save = json.parse_with(text, options) catch _ { return none }
  if save.root().as_object() is none { return none }
  Saved {
    latest: json.try_decode<Dish>(save.at("latest").json()) else :toast,
    layouts: readable_entries<List<Unit>>(save.at("layouts")),
    best_paces: readable_entries<Int>(save.at("best_paces")),
    latest_design: json.try_decode<Pick>(save.at("latest_design").json()),
    draft: json.try_decode<Design>(save.at("draft").json()),
    own: readable_dinners(save.at("own")),
  }
}

fn readable_entries<T: Json + Copy + Owned>(list: json.Node) -> Map<Dish, T> {
  var entries = Map<Dish, T>()
  for entry in list.as_list() else json.no_items {
    (dish, value) = json.try_decode<(Dish, T)>(entry.json()) else continue
    entries[dish] = value
  }

  entries
}

fn readable_dinners(list: json.Node) -> Map<Design, Played> {
  var dinners = Map<Design, Played>()
  for entry in list.as_list() else json.no_items {
    dinner = json.try_decode<Design>(entry.item(0).json()) else continue
    dinners[dinner] = Played {
      layout: json.try_decode<List<Unit>>(entry.item(1).at("layout").json()) else [],
      best_paces: json.try_decode<Int>(entry.item(1).at("best_paces").json()),
    }
  }

  dinners
}
