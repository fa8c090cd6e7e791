import ./helpers { kinds_of_junk }
import ./rules/helpers as layouts { at, beans_on_toast }

fn titled(title: Str) -> Design { Design { ..beans_on_toast(), title } }

fn chefs_kitchen(pick: Pick) -> Kitchen {
  puzzle = pick.puzzle() else panic("the draft has no chef")
  puzzle.kitchen_with(puzzle.answer)
}

// Supper is in the middle, so that there's something to lose on either side.
fn full_save() -> Saved {
  var saved = Saved { draft: Design { ..Design.blank(), title: "Draft" }.with_delivered(:cat) }
  for index, pick in [
    Pick.dish(:soup), :own(titled("Tea")), :own(titled("Supper")), :own(titled("Snack")),
  ] {
    if pick is :own(dinner) { saved.add(dinner) }
    saved.record_layout(pick, [at(:fridge, index + 1, 2)])
    saved.record_dinner(pick, chefs_kitchen(pick), 20 + index)
    saved.record_visit(pick)
  }

  saved
}

type Loss = latest | draft | dinner | kitchen | score | all_dinners

fn without(loss: Loss) -> Saved {
  var kept = full_save()
  match loss {
    :latest => kept.latest_design = none
    :draft => kept.draft = none
    :dinner => _ = kept.own.swap_remove(titled("Supper"))
    :kitchen => kept.own[titled("Supper")].layout = []
    :score => kept.own[titled("Supper")].best_paces = none
    :all_dinners => kept.own = Map()
  }

  kept
}

test "junk in the draft, or in a dinner, its kitchen or its score, costs only that entry" {
  (sound, text) = (full_save(), json.encode(full_save()))
  expect read_save(text) == sound
  layout = json.encode(sound.own[titled("Supper")].layout)
  spots: List<(Text, Text, Loss)> = [
    (json.encode(sound.latest_design), "?", :latest),
    (json.encode(sound.draft), "?", :draft),
    (`"cat"`, "?", :draft),
    (json.encode(sound.own), "?", :all_dinners),
    (json.encode((titled("Supper"), sound.own[titled("Supper")])), "?", :dinner),
    (json.encode(titled("Supper")), "?", :dinner),
    (`"Supper","room":{"width":4`, `"Supper","room":{"width":?`, :dinner),
    (layout, "?", :kitchen),
    (layout, layout.replace(`"fridge"`, "?"), :kitchen),
    (":22", ":?", :score),
  ]
  for (piece, damaged, loss) in spots {
    for junk in kinds_of_junk() {
      saved = read_save(text.replace(piece, damaged.replace("?", junk)))
      expect saved == without(loss)
      expect saved?.to_open()
        == if loss is :latest | :all_dinners {
          Pick.dish(:toast)
        } else {
          Pick.own(titled("Snack"))
        }
    }
  }
}

test "a count costs just its own score if it's below 1, and otherwise nothing" (drawn: Int) {
  paces = each(drawn, 0, 1)
  var saved = full_save()
  saved.best_paces[:cake] = paces
  saved.own[titled("Supper")].best_paces = paces

  // Other damage has the save read an entry at a time.
  text = json.encode(saved).replace(`"latest":"toast"`, each(`"latest":"toast"`, `"latest":7`))
  expect read_save(text) == if paces >= 1 { saved } else { without(:score) }
}

test "a draft that no edits could make is dropped, and so is a dinner that can't be served" {
  supper = titled("Supper")
  text = json.encode(full_save())
  unserved = supper.with_fitted(at(:fridge, 1, 3, facing: :east))
  expect read_save(text.replace(json.encode(supper), json.encode(unserved))) == without(:dinner)
  expect read_save(json.encode(Saved { ..full_save(), draft: Design { ..supper, kinds: [] } }))
    == without(:draft)
}

test "no design at all, however odd, costs a save anything else" (odd: Design) {
  var saved = Saved { ..full_save(), draft: odd }
  saved.own[odd] = Played {}
  expect read_save(json.encode(saved)).map(it => Saved { ..it, draft: none }) == without(:draft)
}

test "a dinner that's added again keeps its progress, and one that's deleted stays deleted" {
  var saved = full_save()
  saved.add(titled("Supper"))
  expect saved == full_save()

  saved.delete(titled("Tea"))
  before = copy saved
  saved.record_visit(:own(titled("Tea")))
  saved.record_layout(:own(titled("Tea")), [])
  saved.record_dinner(:own(titled("Tea")), titled("Tea").kitchen(), 9)
  expect saved == before and saved.own.keys() == [titled("Supper"), titled("Snack")]
}

test "the ten's kitchens and scores are stored in two lists, each in the order that it was added to" {
  var saved = Saved {}
  saved.record_layout(:dish(:cake), [at(:oven, 3, 1)])
  saved.record_dinner(:dish(:soup), chefs_kitchen(:dish(:soup)), 11)
  saved.record_dinner(:dish(:cake), chefs_kitchen(:dish(:cake)), 13)
  saved.record_layout(:dish(:toast), [at(:oven, 3, 1)])
  for dish in [Dish.toast, :cake] { saved.record_layout(:dish(dish), []) }
  saved.record_dinner(:dish(:soup), chefs_kitchen(:dish(:soup)), 10)
  expect json.encode(saved)
    == `{"latest":"toast","layouts":[["cake",[]],["toast",[]]],"best_paces":[["soup",10],["cake",13]],"own":[]}`
}
