// The empty room and the tray, seen from above.
import ../rules/room { Room }
import ./layout { TrayPlan, degrees_inward, middle_of, tile }

// The outer walls fill whole cells in the rules, but only this much of them is drawn.
const wall_thickness = 16.0

pub view RoomPlan(room: Room) {
  live inset = tile - wall_thickness

  <g aria-hidden="true">
    <rect
      class="walls"
      x={@inset}
      y={@inset}
      width={F64(room.width) * tile - 2.0 * @inset}
      height={F64(room.height) * tile - 2.0 * @inset}
      rx="9"
    />
    for cell in room.floor key (cell.x, cell.y) {
      <rect
        class="tile"
        class.shaded={(cell.x + cell.y) % 2 == 0}
        x={F64(cell.x) * tile}
        y={F64(cell.y) * tile}
        width={tile}
        height={tile}
      />
    }
    <Doorway room={room}/>
  </g>
}

view Doorway(room: Room) {
  live middle = middle_of(room.doorway)

  <g transform="translate({@middle.x} {@middle.y}) rotate({degrees_inward(room)})">
    <rect class="threshold" x="-28" y="13" width="56" height="17.5"/>
    <rect class="mat" x="-26" y="-24" width="52" height="36" rx="5"/>
    <rect class="mat-stitch" x="-22" y="-20" width="44" height="28" rx="3"/>
  </g>
}

pub view Tray(tray: TrayPlan, label: Str) {
  <g aria-hidden="true" transform="translate({tray.corner.x} {tray.corner.y})">
    <rect class="tray" x="4" y="2" width={tray.size.x - 8.0} height={tray.size.y - 6.0} rx="12"/>
    <text class="tray-label" x={tray.size.x / 2.0} y="15">{label}</text>
  </g>
}
