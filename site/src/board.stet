// The picture of the kitchen.
import ./drafting
import ./game
import ./hand
import ./moves
import ./picture/cook_art { Cook, Impact }
import ./picture/dish_art { Servings }
import ./picture/layout { centre_of, length_of }
import ./picture/room_art { RoomPlan, Tray }
import ./picture/unit_art { Arc, At, Footprints, Oriented, Padlock, UnitArt }
import ./room_editor { CellButtons }
import ./rules/unit { Kind, Unit }
import ./selection
import ./service
import ./spotlight
import ./steady
import ./tray
import ./words { capitalized, describe }

// A unit that's being dragged is shown where it would land.
fn shown(kind: Kind) -> Unit? {
  if hand.landing is some(unit) and unit.kind == kind { unit } else { game.kitchen.units.get(kind) }
}

live tray_label = if service.is_solved {
  "Bon appétit"
} else if game.waiting.is_empty() and not game.kinds.is_empty() {
  "Drag a unit here to send it back"
} else {
  "Delivery"
}

pub view Board() {
  live room = game.kitchen.room
  live size = tray.plan.picture_size()
  live units = game.kinds.filter_map(kind => shown(kind))

  <steady.Picture
    id="board"
    key={game.pick}
    viewBox="{tray.plan.corner.x} 0 {@size.x} {@size.y}"
    role="group"
    aria-label="The kitchen"
    least_height={tray.plan.least_height()}
    class.dragging={hand.dragged is not none}
    on.pointerdown={hand.press(event)}
    on.pointermove={hand.follow(event)}
    on.pointerup={hand.release(event)}
    on.pointercancel={hand.let_go()}
  >
    <RoomPlan room={@room}/>
    <Tray tray={tray.plan} label={@tray_label}/>
    if service.is_solved { <Servings pick={game.pick} tray={tray.plan}/> }
    <g class="on-floor">
      for unit in @units key unit.kind { <Sweep unit={unit}/> }
    </g>
    for kind in game.kinds { <Piece kind={kind}/> }

    // The outlines are drawn again over the units, which would otherwise hide a clash.
    <g class="on-top">
      for unit in @units key unit.kind { <Sweep unit={unit}/> }
    </g>
    <Cook frame={service.frame}/>
    if service.frame.impact is some(point) { <Impact point={point}/> }
    if hand.dragged is some(held) { <Carried held={held}/> }
    if game.draft is some(draft) and drafting.part == :room { <CellButtons room={draft.room}/> }
  </steady.Picture>
}

// The floor that a unit needs, for its door or for the cook.
view Sweep(unit: Unit) {
  <g class="sweep" data-kind={unit.kind.name} data-emphasis={spotlight.emphasis_of(unit.kind).name}>
    <At point={centre_of(unit)}>
      <Oriented unit={unit}>
        <Arc kind={unit.kind}/>
        if game.puzzle.steps.any(step => step.station == unit.kind) {
          <Footprints kind={unit.kind}/>
        }
      </Oriented>
    </At>
  </g>
}

// A unit, which is either in the room or on the tray.
view Piece(kind: Kind) {
  live fitted = shown(kind)
  live unit = @fitted else tray.unit_of(kind)
  live turned = if @unit.facing == :south { "" } else { ", facing {@unit.facing.name}" }
  live place = @fitted.map(describe) else "in the delivery{@turned}"

  fn activate() {
    selection.select(kind)
    if game.kitchen.units.has(kind) { hand.tap_again() } else { moves.fit_anywhere(kind) }
  }

  <g
    id="unit-{kind.name}"
    class="piece"
    class.blamed={service.is_blamed(kind)}
    class.fixed={game.is_stuck(kind)}
    class.lifted={hand.dragged?.unit.kind == kind}
    data-kind={kind.name}
    role="button"
    tabindex="0"
    aria-label="{capitalized(kind.label)}, {@place}"
    on.mousedown={steady.keep_selection(event, kind)}
    on.focus={selection.select(kind)}
    on.keydown.enter.prevent={activate()}
    on.keydown.space.prevent={activate()}
  >
    <At
      point={@fitted.map(centre_of) else tray.plan.places[kind]}
      scale={if @fitted is none { tray.plan.scale_of(@unit) } else { 1.0 }}
    >
      <UnitArt unit={@unit} openness={service.frame.openness(kind)}/>
      if game.is_fixed(kind) and not kind.is_always_fixed() { <Padlock unit={@unit}/> }
      if selection.kind == kind {
        length = length_of(kind)
        <Oriented unit={@unit}>
          <rect
            class="selection"
            x={-length / 2.0 - 2.0}
            y="-32"
            width={length + 4.0}
            height="65"
            rx="8"
          />
        </Oriented>
      }
    </At>
  </g>
}

view Carried(held: hand.Grab) {
  live centre = held.at + held.offset

  <g
    class="carried"
    data-kind={held.unit.kind.name}
    transform="translate({@centre.x} {@centre.y})"
    aria-hidden="true"
  >
    <UnitArt unit={hand.landing else held.unit}/>
  </g>
}
