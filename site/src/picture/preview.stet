// What the order under the pointer would do.
import ../rules/forecast { Change }
import ../rules/path { Path }
import ./footing
import ./layout

pub view Preview(changes: [Change], route: Path?) {
  if route is some(path) {
    line = layout.line_through(footing.line_along(path))
    <g class="route" transform="translate(0 -12)">
      <path class="edge" d={line}/>
      <path d={line}/>
    </g>
  }
  for change in changes key change.place.index() {
    box = layout.box_of(change.place)
    <g id="change-{change.place.index()}" class="change" class.worse={change.points > 0}>
      <rect
        class="tint"
        x={box.left + 4.0}
        y={box.top}
        width={box.width - 8.0}
        height={box.height - 2.0}
      />
      <g transform="translate({box.middle().x} {box.top + 22.0})">
        <rect class="tag" x="-29" y="-13" width="58" height="26" rx="13"/>
        <text y="6">"{if change.points > 0 { "+" } else { "−" }}{change.points.abs()}%"</text>
      </g>
    </g>
  }
}
