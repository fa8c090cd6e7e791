// The controls for the draft's steps.
import icons { Icon }
import extra/sortable { Sortable }
import widgets/dialog
import ./drafting
import ./recipe { Chip, StepRow }
import ./refusals { explain_refusal }
import ./rules/design { Design, max_steps }
import ./rules/scene { Step }
import ./toolbar { Tool }

// Steps have no ids, so one is known by what it says, and by how many just like it come earlier.
data Row { index: Size, step: Step, earlier_twins: Int }

pub view RecipePart(draft: Design) {
  // The step that's being written, which is one past the last if it's new.
  var editing: Size? = none
  live steps = draft.steps
  live rows = List.filled_by(@steps.size, index => Row {
    index,
    step: @steps[index],
    earlier_twins: @steps[..index].count(step => step == @steps[index]),
  })

  // Once another tab has changed the steps, the form might be saved over the wrong one.
  task close_after_changes {
    restart on @steps, draft.kinds

    @editing = none
  }

  <Sortable
    items={@rows}
    id={row => (row.step, row.earlier_twins)}
    name={row => row.step.words}
    label="Steps"
    by_handle_only={true}
    on.move={drafting.move_step(value.from.index, value.to.index)}
  >
    view row(row) {
      <div class="step-row">
        <StepRow index={row.index} step={row.step}/>
        <Tool
          label="Edit step {row.index + 1}"
          icon={icons.pencil}
          on.click={@editing = row.index}
        />
      </div>
    }
  </Sortable>
  <button disabled={@steps.size >= max_steps} on.click={@editing = @steps.size}>
    <Icon name={icons.plus}/>"Add a step"
  </button>
  if @editing is some(index) {
    <StepForm draft={draft} index={index} on.close={@editing = none}/>
  }
}

view StepForm(draft: Design, index: Size, on.close) {
  var step = draft.steps.get(index)
    else Step { words: "", station: draft.stations().first() else :worktop, open: [] }
  var has_tried = false
  live fault = draft.fault_in([@step])

  fn save() {
    @has_tried = true
    if @fault is not none { return }
    drafting.write_step(index, @step)
    on.close()
  }

  fn remove() {
    drafting.remove_step(index)
    on.close()
  }

  <dialog.Dialog class="step-form" aria-label="Write step {index + 1}" on.close={on.close()}>
    <h2>"Step {index + 1}"</h2>
    <form on.submit={save()}>
      <label>"Words" <input dir="auto" autocomplete="off" value={edit @step.words}/></label>
      <fieldset>
        <legend>"Stand at"</legend>
        if draft.stations().is_empty() {
          <small>"Add a worktop, a hob or a sink under Units first."</small>
        }
        for kind in draft.stations() {
          <label>
            <input
              type="radio"
              name="station"
              checked={@step.station == kind}
              on.change={@step.station = kind}
            />
            <Chip kind={kind}/>
          </label>
        }
      </fieldset>
      <fieldset>
        <legend>"Open together"</legend>
        if draft.doors().is_empty() {
          <small>"Add something with a door under Units first."</small>
        }
        for kind in draft.doors() {
          <label>
            <input
              type="checkbox"
              checked={@step.open.has(kind)}
              on.change={
                if checked {
                  @step.open.push(kind)
                } else {
                  @step.open.retain(door => door != kind)
                }
              }
            />
            <Chip kind={kind}/>
          </label>
        }
      </fieldset>
      if @has_tried and @fault is some(why) {
        <p class="danger" role="alert">{explain_refusal(why)}</p>
      }
      <footer>
        if index < draft.steps.size {
          <button type="button" on.click={remove()}>"Remove"</button>
        }
        <button type="button" on.click={on.close()}>"Cancel"</button>
        <button class="primary">"Save"</button>
      </footer>
    </form>
  </dialog.Dialog>
}
