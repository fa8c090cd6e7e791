// Keeps the save in the browser's storage, and the same in every tab.
import storage
import ./game
import ./menu { Pick }
import ./rules/design { Design }
import ./rules/kitchen { Kitchen }
import ./rules/score { rate }
import ./rules/unit { Unit }
import ./save { Saved, read_save }

live store =
  storage.slot("every-door", Saved {}, from_text: read_save, on.outside_change: game.catch_up())

pub type Medal = unserved | served | starred

pub fn latest() -> Pick { @store.value.to_open() }

pub fn has(pick: Pick) -> Bool { @store.value.has(pick) }

pub fn draft() -> Design? { @store.value.draft }

pub fn own_dinners() -> List<Design> { @store.value.own.keys() }

pub fn layout_of(pick: Pick) -> List<Unit> { @store.value.played(pick).layout }

pub fn best_paces(pick: Pick) -> Int? { @store.value.played(pick).best_paces }

pub fn medal_for(pick: Pick) -> Medal {
  paces = best_paces(pick) else return :unserved
  puzzle = pick.puzzle() else return :unserved
  if rate(paces, puzzle.chefs_paces()).earns_star { :starred } else { :served }
}

pub fn record_visit(pick: Pick) { @store.change(saved => saved.record_visit(pick)) }

pub fn record_layout(pick: Pick, units: [Unit]) {
  @store.change(saved => saved.record_layout(pick, units))
}

pub fn record_dinner(pick: Pick, kitchen: Kitchen, paces: Int) {
  @store.change(saved => saved.record_dinner(pick, kitchen, paces))
}

pub fn record_draft(design: Design) { @store.change(saved => saved.draft = design) }

// Returns false if there's a draft already, even one that this tab hasn't heard of.
pub fn record_first_draft(design: Design) -> Bool {
  @store.change(saved => {
    if saved.draft is not none { return false }
    saved.draft = design
    true
  })
}

pub fn record_finish(dinner: Design) { @store.change(saved => saved.record_finish(dinner)) }

pub fn add(dinner: Design) { @store.change(saved => saved.add(dinner)) }

pub fn delete(dinner: Design) { @store.change(saved => saved.delete(dinner)) }
