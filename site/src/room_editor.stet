// The controls for the draft's room: its size, its walls and its doorway.
import icons
import ./drafting
import ./picture/layout { tile }
import ./rules/floor_plan { FloorPlan, Span }
import ./rules/grid { Cell, Direction }
import ./selection
import ./toolbar { Tool }
import ./words { capitalized, row_and_column }

pub view RoomPart(room: FloorPlan) {
  <div class="spans">
    <Stepper
      span={room.width}
      words={("wide", "Narrower", "Wider")}
      on.resize={drafting.redesign(draft => draft.resized(value, draft.room.depth))}
    />
    <Stepper
      span={room.depth}
      words={("deep", "Shallower", "Deeper")}
      on.resize={drafting.redesign(draft => draft.resized(draft.room.width, value))}
    />
  </div>
  <p class="tip">
    "Tap a cell to make it wall or floor, or tap the outer wall to put the doorway there. To move units, go to Units."
  </p>
}

view Stepper(span: Span, words: (Str, Str, Str), on.resize: Span) {
  fn resize(change: Int) {
    if Span.of(span + change) is some(chosen) { on.resize(chosen) }
  }

  <div>
    <Tool
      label={words.1}
      icon={icons.minus}
      disabled={Span.of(span - 1) is none}
      on.click={resize(-1)}
    />
    <output>"{span} {words.0}"</output>
    <Tool
      label={words.2}
      icon={icons.plus}
      disabled={Span.of(span + 1) is none}
      on.click={resize(1)}
    />
  </div>
}

// A button over each cell of the picture. Tab stops at just one, and the arrow keys reach the rest.
pub view CellButtons(room: FloorPlan) {
  var last_focused = Cell { x: 1, y: 1 }
  live cells =
    room.cells().filter(cell => room.is_inside(cell) or room.inward_from(cell) is not none)
  live current = if @cells.has(@last_focused) { @last_focused } else { Cell { x: 1, y: 1 } }

  fn go(direction: Direction) {
    next = @current.moved(direction)
    if @cells.has(next) { Window.focus("cell-{next.x}-{next.y}") }
  }

  <g
    class="cells"
    role="group"
    aria-label="The room's cells"
    on.pointerdown={event.stop_propagation()}
    on.keydown.up.prevent={go(:north)}
    on.keydown.down.prevent={go(:south)}
    on.keydown.left.prevent={go(:west)}
    on.keydown.right.prevent={go(:east)}
  >
    for cell in @cells key (cell.x, cell.y) {
      <rect
        id="cell-{cell.x}-{cell.y}"
        x={F64(cell.x) * tile + 2.0}
        y={F64(cell.y) * tile + 2.0}
        width={tile - 4.0}
        height={tile - 4.0}
        rx="5"
        role="button"
        tabindex={if cell == @current { 0 } else { -1 }}
        aria-label="{capitalized(row_and_column(cell))}, {name_of(room, cell)}"
        on.focus={
          @last_focused = cell
          selection.select(none)
        }
        on.click={drafting.press_cell(cell)}
        on.keydown.enter.prevent={drafting.press_cell(cell)}
        on.keydown.space.prevent={drafting.press_cell(cell)}
      />
    }
  </g>
}

fn name_of(room: FloorPlan, cell: Cell) -> Text {
  if cell == room.doorway { return "doorway" }
  if room.is_floor(cell) { "floor" } else if room.is_inside(cell) { "wall" } else { "outer wall" }
}
