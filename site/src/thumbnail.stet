// A small picture of a grid, with an outline round each of `patches`, and any `hold`.
import ../../share/grid { Grid }
import ../../share/patch { Patch }

pub view Thumbnail(marks: Grid, patches: [Patch] = [], hold: Patch? = none) {
  <svg class="thumbnail" viewBox="0 0 {marks.width} {marks.height}" aria-hidden="true">
    for i, mark in marks.marks key i {
      <rect data-mark={mark.name} x={i % marks.width} y={i / marks.width} width="1" height="1"/>
    }
    if hold is some(area) { <Box area={area} class="hold"/> }
    for i, area in patches key i { <Box area={area} class="waiting"/> }
  </svg>
}

view Box(area: Patch, ...rect) {
  <rect x={area.left} y={area.top} width={area.width()} height={area.height()} .../>
}
