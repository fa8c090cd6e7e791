// The card that the draft is edited on, in place of the recipe.
import icons { Icon }
import widgets/tabs
import ./drafting { Part }
import ./game
import ./history
import ./recipe { Chip, Scroller, StepNumbers }
import ./recipe_editor { RecipePart }
import ./room_editor { RoomPart }
import ./rules/design { Design, is_written, max_title }
import ./rules/unit { Kind }
import ./selection

pub view Designer(draft: Design) {
  // The arrow keys have other uses here, and mustn't move a unit as well.
  <section class="recipe designer" aria-label="Your draft" on.focusin={selection.select(none)}>
    <header>
      <hgroup><h2>"Your draft"</h2></hgroup>
      <input
        aria-label="Title"
        aria-invalid={not draft.title.is_empty() and not is_written(draft.title, max_title)}
        placeholder="A title, of up to {max_title} characters"
        dir="auto"
        autocomplete="off"
        value={draft.title}
        on.input={drafting.retitle(value)}
        on.blur={history.stop_typing()}
      />
      if drafting.part == :recipe { <StepNumbers/> }
    </header>
    <tabs.Tabs
      id="parts"
      aria-label="Parts of the draft"
      items={Part.all}
      selected={drafting.part}
      on.select={drafting.show(value)}
    >
      view label(part) { {part.label} }
    </tabs.Tabs>
    <Scroller key={drafting.part}>
      <tabs.Panel id="parts">
        match drafting.part {
          :room => <RoomPart room={draft.room}/>
          :units => <UnitsPart/>
          :recipe => <RecipePart draft={draft}/>
        }
      </tabs.Panel>
    </Scroller>
  </section>
}

view UnitsPart() {
  <div class="choices">
    for kind in Kind.all {
      <button
        class="plain"
        aria-pressed={game.kinds.has(kind)}
        on.click={drafting.add_or_remove(kind)}
      >
        <Icon name={if game.kinds.has(kind) { icons.check } else { icons.plus }}/>
        <Chip kind={kind}/>
      </button>
    }
  </div>
  <p class="tip">
    "Press a unit to add it to the delivery, and again to remove it. The padlock fixes a fitted unit, so that players find it already in place."
  </p>
}
