// The chain turns over and becomes an arch. The timing is all in finale.css.
import ../drawing/masonry {
  Node, cut_stones, half_pinnacle_width, hanging_nodes, mirror_y, plinth_height, standing_nodes,
}
import ../drawing/projection { Place, polyline, stage_height }
import ../rules/chain { Chain }
import ./landscape { Banks, Landscape }
import ./weights { Weight }

const course_height = 7.0

pub view Finale(chain: Chain) {
  <g class="outdoors"><Landscape commission={chain.commission}/></g>
  <Arch nodes={standing_nodes(chain)}/>
  <g class="turning" style.transform-origin="0 {mirror_y}px">
    <HangingChain nodes={hanging_nodes(chain)}/>
  </g>
  for node in standing_nodes(chain) if node.weight > 0 {
    <g class="medallion" transform={node.place.translation()}>
      <circle r="14" fill="url(#brass)"/>
      <text>{node.weight}</text>
    </g>
  }
  <g class="outdoors"><Banks commission={chain.commission}/></g>
}

pub view HangingChain(nodes: List<Node>) {
  live points = polyline(nodes.map(node => node.place))

  <g class="links">
    <polyline class="open-links" points={@points}/>
    <polyline class="link-holes" points={@points}/>
    <polyline class="edge-links" points={@points}/>
  </g>
  for node in nodes if node.weight > 0 {
    <g class="load" transform={node.place.translation()}><Weight kilograms={node.weight}/></g>
  }
}

view Arch(nodes: List<Node>) {
  for i, node in nodes if node.weight > 0 {
    <Pinnacle node={node} plinth={plinth_height(nodes, i)}/>
  }
  for i, stone in cut_stones(nodes) key i {
    <polygon
      class="stone shade-{i * i % 7 % 3}"
      class.knuckle={stone.is_knuckle}
      points={polyline(stone.outline)}
      style.--progress={stone.progress}
    />
  }
  for node in nodes if node.weight == 0 { <Pier top={node.place}/> }
}

// Each weight becomes a pinnacle, with a course of stone for each kilogram.
view Pinnacle(node: Node, plinth: F64) {
  live top = -plinth - F64(node.weight) * course_height
  live width = 2.0 * half_pinnacle_width

  <g transform={node.place.translation()}>
    <g class="pinnacle">
      <rect class="plinth" x={-half_pinnacle_width} y={-plinth} width={@width} height={plinth}/>
      for course in 0..node.weight {
        <rect
          class="course shade-{course % 2}"
          x={-half_pinnacle_width}
          y={@top + F64(course) * course_height}
          width={@width}
          height={course_height}
        />
      }
      <path class="spire" d="M -18 {@top} q 13 -9 18 -28 q 5 19 18 28 Z"/>
    </g>
  </g>
}

view Pier(top: Place) {
  live rows = ((stage_height - top.y) / 22.0).ceil().to_int_clamped(0, 20)

  <g class="pier outdoors" transform={top.translation()}>
    for row in 0..@rows {
      joint = if row % 2 == 0 { -12 } else { 12 }
      <rect class="shade-{row % 3}" x="-46" y={row * 22} width={46 + joint} height="22"/>
      <rect class="shade-{(row + 1) % 3}" x={joint} y={row * 22} width={46 - joint} height="22"/>
    }
    <rect class="knuckle" x="-54" y="-3" width="108" height="12" rx="2"/>
  </g>
}
