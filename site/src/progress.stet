// What the browser remembers: each kitchen as it was left, and the fewest paces for each dinner.
import json { Json }
import storage
import ./game
import ./menu { Dish }
import ./rules/unit { Unit }

data Saved {
  latest: Dish = :toast,
  layouts: Map<Dish, List<Unit>> = Map(),
  best_paces: Map<Dish, Int> = Map(),
}

Saved is Json

live store =
  storage.slot("every-door", Saved {}, from_text: read_save, on.outside_change: game.catch_up())

fn read_save(text: Str) -> Saved? {
  if json.try_decode<Saved>(text) is some(sound) { sound } else { salvage(text) }
}

// Reads each entry by itself, so that one that's damaged costs no other. It's none unless the text
// is a JSON object, and the slot then sets that text aside.
fn salvage(text: Str) -> Saved? {
  options = json.Options { allow_duplicates: true, keep_deeper_raw: true }
  save = json.parse_with(text, options) catch _ { return none }
  if save.root().as_object() is none { return none }
  Saved {
    latest: json.try_decode<Dish>(save.at("latest").json()) else :toast,
    layouts: readable_entries<List<Unit>>(save.at("layouts")),
    best_paces: readable_entries<Int>(save.at("best_paces")),
  }
}

fn readable_entries<T: Json + Copy + Owned>(list: json.Node) -> Map<Dish, T> {
  var entries = Map<Dish, T>()
  for entry in list.as_list() else json.no_items {
    (dish, value) = json.try_decode<(Dish, T)>(entry.json()) else continue
    entries[dish] = value
  }

  entries
}

pub type Medal = unserved | served | starred

pub fn latest() -> Dish { @store.value.latest }

pub fn layout_of(dish: Dish) -> List<Unit> { @store.value.layouts.get(dish) else [] }

pub fn best_paces(dish: Dish) -> Int? { @store.value.best_paces.get(dish) }

pub fn medal_for(dish: Dish) -> Medal {
  paces = best_paces(dish) else return :unserved
  if paces <= dish.puzzle().chefs_paces() { :starred } else { :served }
}

pub fn record_visit(dish: Dish) { @store.change(saved => saved.latest = dish) }

pub fn record_layout(dish: Dish, units: [Unit]) {
  @store.change(saved => saved.layouts[dish] = units)
}

pub fn record_dinner(dish: Dish, paces: Int) {
  @store.change(saved => saved.best_paces[dish] = min(paces, saved.best_paces.get(dish) else paces))
}
