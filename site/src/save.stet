// What the browser remembers: each kitchen as it was left, the fewest paces for each dinner, the
// draft, and the player's own dinners.
import json { Json }
import ./menu { Dish, Pick }
import ./rules/design { Design }
import ./rules/finishing { is_finished }
import ./rules/kitchen { Kitchen }
import ./rules/score { dinner_counts }
import ./rules/unit { Unit }

// What's kept for any dinner, whether it's one of the ten or the player's own.
pub data Played { layout: List<Unit> = [], best_paces: Int? = none }
pub Played is Json

// This is the shape of the stored text. Its first three fields are about the ten, and are older
// than designing. So the ten's kitchens and scores are stored apart from those in `own`, which
// `played`, `set_played` and `scores` hide from the code that uses them.
//
// `latest_design` takes the place of `latest` while that's the draft or one of the player's own.
// Those have no ids, since a dinner is known by all that it is.
pub data Saved {
  latest: Dish = :toast,
  layouts: Map<Dish, List<Unit>> = Map(),
  best_paces: Map<Dish, Int> = Map(),
  latest_design: Pick? = none,
  draft: Design? = none,
  own: Map<Design, Played> = Map(),
}

pub Saved is Json

pub fn Saved.has(self, pick: Pick) -> Bool {
  match pick {
    :dish(_) => true
    :own(dinner) => @own.has(dinner)
    :draft => @draft is not none
  }
}

// What a reload opens.
pub fn Saved.to_open(self) -> Pick {
  if @latest_design is some(pick) and @has(pick) { pick } else { :dish(@latest) }
}

pub fn Saved.played(self, pick: Pick) -> Played {
  match pick {
    :dish(dish) => Played { layout: @layouts.get(dish) else [], best_paces: @best_paces.get(dish) }
    :own(dinner) => @own.get(dinner) else Played {}
    :draft => Played {}
  }
}

// It does nothing if the dinner has gone, so no tab can bring one back by accident.
fn Saved.set_played(edit self, pick: Pick, played: Played) {
  // A dinner's kitchen and its score read back as they were set, and no other dinner's change.
  claim if pick != :draft and old @has(pick) { @played(pick) == played }
  claim every other: Pick { other == pick or @played(other) == old @played(other) }

  if pick is :own(dinner) and @own.has(dinner) { @own[dinner] = played }
  :dish(dish) = pick else return

  // One of the ten has no entry for a kitchen or a score until there's one to keep.
  if @layouts.has(dish) or not played.layout.is_empty() { @layouts[dish] = played.layout }
  match played.best_paces {
    some(paces) => @best_paces[dish] = paces
    none => @best_paces.retain((other, _) => other != dish)
  }
}

// Every best count, with its dinner. This is quicker than asking `played` about each, since a
// design is a large key to look up.
fn Saved.scores(self) -> List<(Pick, Int?)> {
  claim every pick: Pick {
    if @played(pick).best_paces is some(paces) { result.has((pick, some(paces))) }
  }

  @best_paces.map((dish, paces) => (Pick.dish(dish), some(paces)))
    + @own.map((dinner, played) => (Pick.own(dinner), played.best_paces))
}

// Visiting a design forgets which of the ten was open before it. So if the design goes, it's the
// first dinner that opens in its place.
pub fn Saved.record_visit(edit self, pick: Pick) {
  if pick is :dish(dish) {
    (@latest, @latest_design) = (dish, none)
  } else if @has(pick) {
    (@latest, @latest_design) = (:toast, pick)
  }
}

pub fn Saved.record_layout(edit self, pick: Pick, units: [Unit]) {
  @set_played(pick, Played { ..@played(pick), layout: units })
}

spec fn is_wholly_fitted(pick: Pick, kitchen: Kitchen) -> Bool {
  pick.puzzle() is some(puzzle) and every unit in puzzle.answer { kitchen.units.has(unit.kind) }
}

// `kitchen` is the one that served the dinner.
pub fn Saved.record_dinner(edit self, pick: Pick, kitchen: Kitchen, paces: Int) {
  // Nobody scores by leaving out a unit that the chef had to fit.
  claim if not is_wholly_fitted(pick, kitchen) { self == old self }

  // Any other dinner counts. A best count never gets worse, and is either the old one or the new.
  claim if is_wholly_fitted(pick, kitchen) and old @has(pick) {
    @played(pick).best_paces == min(paces, old @played(pick).best_paces else paces)
  }

  puzzle = pick.puzzle() else return
  if not dinner_counts(kitchen, puzzle.kinds()) { return }
  played = @played(pick)
  @set_played(pick, Played { ..played, best_paces: min(paces, played.best_paces else paces) })
}

// If that very dinner is already there, it keeps its progress.
pub fn Saved.add(edit self, dinner: Design) {
  if is_finished(dinner) and not @own.has(dinner) { @own[dinner] = Played {} }
}

pub fn Saved.record_finish(edit self, dinner: Design) {
  @add(dinner)
  if @draft == dinner and @own.has(dinner) { @draft = none }
}

pub fn Saved.delete(edit self, dinner: Design) {
  @own.retain((other, _) => other != dinner)
  if @latest_design == Pick.own(dinner) { @latest_design = none }
}

pub fn read_save(text: Str) -> Saved? {
  // Whatever the text holds, no dinner comes out with a best count that no cook could have walked.
  claim if result is some(sound) {
    every pick: Pick {
      if sound.played(pick).best_paces is some(paces) { paces >= 1 }
    }
  }

  var saved = json.try_decode<Saved>(text) else try salvage(text)
  if saved.draft is some(draft) and not draft.is_sound() { saved.draft = none }
  saved.own.retain((dinner, _) => is_finished(dinner))
  scores = saved.scores()
  for index, (pick, best) in scores {
    invariant every other: Pick {
      if saved.played(other).best_paces is some(paces) {
        paces >= 1 or scores[index..].has((other, some(paces)))
      }
    }

    if best is some(paces) and paces < 1 {
      saved.set_played(pick, Played { ..saved.played(pick), best_paces: none })
    }
  }

  saved
}

// Reads each entry by itself, so that one that's damaged costs no other. It's none unless the text
// is a JSON object, and the slot then sets that text aside.
fn salvage(text: Str) -> Saved? {
  options = json.Options { allow_duplicates: true, keep_deeper_raw: true }
  save = json.parse_with(text, options) catch _ { return none }
  if save.root().as_object() is none { return none }
  Saved {
    latest: json.try_decode<Dish>(save.at("latest").json()) else :toast,
    layouts: readable_entries<List<Unit>>(save.at("layouts")),
    best_paces: readable_entries<Int>(save.at("best_paces")),
    latest_design: json.try_decode<Pick>(save.at("latest_design").json()),
    draft: json.try_decode<Design>(save.at("draft").json()),
    own: readable_dinners(save.at("own")),
  }
}

fn readable_entries<T: Json + Copy + Owned>(list: json.Node) -> Map<Dish, T> {
  var entries = Map<Dish, T>()
  for entry in list.as_list() else json.no_items {
    (dish, value) = json.try_decode<(Dish, T)>(entry.json()) else continue
    entries[dish] = value
  }

  entries
}

fn readable_dinners(list: json.Node) -> Map<Design, Played> {
  var dinners = Map<Design, Played>()
  for entry in list.as_list() else json.no_items {
    dinner = json.try_decode<Design>(entry.item(0).json()) else continue
    dinners[dinner] = Played {
      layout: json.try_decode<List<Unit>>(entry.item(1).at("layout").json()) else [],
      best_paces: json.try_decode<Int>(entry.item(1).at("best_paces").json()),
    }
  }

  dinners
}
