// The picture of the kitchen.
import ./game
import ./picture/layout { centre_of, picture_size, tray_place, tray_scale }
import ./picture/room_art { RoomPlan, Tray }
import ./picture/unit_art { Arc, At, Oriented, UnitArt }
import ./rules/grid { Cell }
import ./rules/unit { Kind, Unit }
import ./words { capitalized, describe }

pub view Board() {
  live room = game.kitchen.room
  live size = picture_size(@room)

  <svg
    id="board"
    key={game.dish}
    viewBox="0 0 {@size.x} {@size.y}"
    role="group"
    aria-label="The kitchen"
  >
    <RoomPlan room={@room}/>
    <Tray room={@room} label="Delivery"/>
    for unit in game.kitchen.units.values() key unit.kind { <Sweep unit={unit}/> }
    for unit in game.puzzle.answer key unit.kind { <Piece kind={unit.kind}/> }
  </svg>
}

view Sweep(unit: Unit) {
  <g class="sweep" data-kind={unit.kind.name}>
    <At point={centre_of(unit)}><Oriented unit={unit}><Arc kind={unit.kind}/></Oriented></At>
  </g>
}

// A unit, which is either in the room or on the tray.
view Piece(kind: Kind) {
  live fitted = game.kitchen.units.get(kind)
  live place = @fitted.map(describe) else "in the delivery"
  live point =
    @fitted.map(centre_of) else tray_place(game.kitchen.room, game.puzzle.delivered(), kind)

  <g
    id="unit-{kind.name}"
    class="piece"
    data-kind={kind.name}
    role="img"
    aria-label="{capitalized(kind.label)}, {@place}"
  >
    <At point={@point} scale={if @fitted is none { tray_scale } else { 1.0 }}>
      <UnitArt unit={@fitted else Unit { kind, corner: Cell { x: 0, y: 0 } }}/>
    </At>
  </g>
}
