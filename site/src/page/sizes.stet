// A chart of the swimming eels by length, which shows what a weave would hold.
import ../rules/eel { Eel, Stage, max_length }
import ../rules/trap
import ./game
import ./tools

const bar_millimetres = 50
const bar_count = max_length / bar_millimetres + 1
const chart_floor = 58.0

// For each bar, how many eels there are at each stage.
fn count_by_length(eels: [Eel]) -> List<List<Int>> {
  var bars = List.filled(bar_count, List.filled(Stage.all.size, 0))
  for eel in eels { bars[eel.length / bar_millimetres][Int(eel.stage())] += 1 }
  bars
}

fn x_of(millimetres: Int) -> F64 { F64(millimetres) * 300 / F64(bar_count * bar_millimetres) }

pub view Sizes() {
  live bars = count_by_length(game.lesson.world.stock.swimming)

  // The scale has a floor, so that a wetland with few eels looks empty.
  live scale = chart_floor / F64(max(@bars.map(bar => bar.sum()).max() else 0, 250))

  <svg class="chart" viewBox="0 0 300 72" role="img" aria-label="The swimming eels, by length">
    for index, bar in @bars key index {
      for stage in Stage.all {
        <rect
          class="stage-{stage.name}"
          x={x_of(index * bar_millimetres) + 1}
          y={chart_floor - F64(bar[..Int(stage) + 1].sum()) * @scale}
          width="11"
          height={F64(bar[Int(stage)]) * @scale}
        />
      }
    }
    for centimetres in [25, 50, 75, 100] {
      <text x={x_of(centimetres * 10)} y="70" text-anchor="middle">"{centimetres} cm"</text>
    }
    if tools.tool == :trap {
      edge = x_of(trap.shortest_held_by(tools.weave))
      <rect class="held" x={edge} y="0.5" width={299 - edge} height={chart_floor}/>
      <text x="295" y="12" text-anchor="end">"held"</text>
    }
  </svg>
  <p class="key">
    <span class="stage-young">"● young"</span>
    <span class="stage-growing">"● growing"</span>
    <span class="stage-silver">"● silver, ready for the sea"</span>
  </p>
}

test "each eel is counted under its length and stage" {
  bars = count_by_length([
    Eel { length: 499 },
    Eel { length: 500 },
    Eel { length: 549 },
    Eel { length: 1100 },
  ])
  expect bars[9] == [1, 0, 0] and bars[10] == [0, 2, 0] and bars[22] == [0, 0, 1]
}
