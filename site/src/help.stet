// How to play.
import icons { Icon }
import widgets/dialog
import widgets/shortcuts
import ./commands { all_commands }
import ./toolbar { Tool }

pub view HelpButton() {
  var is_open = false

  <Tool label="How to play" icon={icons.circle_help} on.click={@is_open = true}/>
  if @is_open {
    <dialog.Dialog class="help" aria-label="How to play" on.close={@is_open = false}>
      <header>
        <h2>"How to play"</h2>
        <button class="icon ghost" aria-label="Close" on.click={@is_open = false}>
          <Icon name={icons.x}/>
        </button>
      </header>
      <div class="columns">
        <div class="wide"><Rules/></div>
        <div>
          <p>"Tab picks a unit, and Enter brings it in from the delivery."</p>
          <shortcuts.Sheet commands={all_commands}/>
        </div>
      </div>
    </dialog.Dialog>
  }
}

view Rules() {
  <p>"Fit the whole delivery into the kitchen, and press Cook. In each step of the recipe:"</p>
  <ol>
    <li>
      <strong>"The cook walks to the footprints, "</strong>
      "with every door shut. Cooks don't squeeze between corners."
    </li>
    <li>
      <strong>"The step's doors swing open together. "</strong>
      "Their arcs have to miss the walls, the units, the cook and each other."
    </li>
    <li>
      <strong>"The cook goes to each open door, and back. "</strong>
      "There has to be a way round the doors, to the front of each unit. Anything that slides out is reached from its end or its side."
    </li>
  </ol>
  <p>
    "Then the doors shut, so two arcs may overlap if no step needs them both. Point at a step, or tap it, to see just its own."
  </p>
  <p>
    "If dinner stops after step 1, change the kitchen and carry on from where it stopped. The paces are still counted from the doorway."
  </p>
  <p>"Serve dinner in as few paces as the chef to earn a star."</p>
  <p>
    "You can design a dinner of your own from the menu. Finish it, and copy its link for a friend."
  </p>
}
