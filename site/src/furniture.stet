// The things in one lane. The origin is on the floor, under the table's edge.
import ./camera { level_plate, upright_plate }

pub const table_back = -44.0

const table_depth = 22.0
const spring_coils = 7

// A box that's centered on its lane, and is colored by the group around it.
view Block(left: F64, right: F64, top: F64, bottom: F64, depth: F64) {
  front = camera.receding * (-depth / 2.0)

  <polygon class="lit" points={level_plate(left, right, top, depth)}/>
  <polygon class="shaded" points={upright_plate(right, top, bottom, depth)}/>
  <rect
    class="front"
    x={left + front.x}
    y={top + front.y}
    width={right - left}
    height={bottom - top}
  />
}

pub view Table(height_cm: Int) {
  top = -F64(height_cm)

  <g class="steel">
    <Block left={-43.0} right={-29.0} top={-1.2} bottom={0.0} depth={15.0}/>
    <Block left={-37.2} right={-34.8} top={top + 5.0} bottom={-1.2} depth={2.4}/>
  </g>
  <g class="painted">
    <Block left={table_back} right={0.0} top={top} bottom={top + 1.6} depth={table_depth}/>
    <g class="sign">
      <rect class="shaded" x="-48" y={top + 6.0} width="22" height="7.6" rx="1.5"/>
      <text class="height" x="-37" y={top + 11.7}>"{height_cm} cm"</text>
    </g>
  </g>
}

// The paddle's face is at `x`.
pub view Pusher(height_cm: Int, x: F64) {
  top = -F64(height_cm)

  <g class="iron">
    <Block left={table_back} right={table_back + 6.0} top={top - 7.0} bottom={top} depth={8.0}/>
  </g>
  <path class="spring" d={spring(table_back + 6.0, x - 1.2, top - 3.2)}/>
  <g class="paddle">
    <Block left={x - 1.2} right={x} top={top - 4.5} bottom={top} depth={12.0}/>
  </g>
}

fn spring(from: F64, to: F64, y: F64) -> Text {
  pitch = (to - from) / F64(spring_coils * 4)
  "M{from} {y}" + "l{pitch} -2.2l{pitch * 2.0} 4.4l{pitch} -2.2".repeat(spring_coils)
}
