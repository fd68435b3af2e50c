// Each pond's name, and in words what its ring means.
import math { pi }
import ../life/shapes
import ../rules/places
import ./game
import ./viewport { Viewport }

// In the map's units. The westernmost ponds are half this far from its edge, so a wider label
// wraps.
const widest_label: F32 = 37

// On a small map, a label only has room for its name.
fn is_tiny(viewport: Viewport) -> Bool { viewport.scale() < 3 }

pub view Labels(viewport: Viewport) {
  live marked = game.lesson.world.works.marked_in(game.lesson.world.year())
  live cut_off = game.lesson.world.works.cut_off_at(game.lesson.world.level())

  <ul class="labels" class.tiny={is_tiny(viewport)} aria-label="Ponds">
    for pond in places.ponds {
      at = viewport.to_screen(shapes.basin_of(pond).point(-pi / 2, 1.08))
      <li
        class.marked={@marked.has(pond)}
        style.left="{at.x}px"
        style.top="{at.y}px"
        style.max-width="{widest_label * viewport.scale()}px"
      >
        <b>{pond.title}</b>
        if @marked.has(pond) {
          " "
          <span>
            if @cut_off.has(pond) { "is cut off" } else { "will be cut off" }
          </span>
        }
      </li>
    }
  </ul>
}

// Says what the tiny labels leave out. A small map has no room to spare, so this heads the panel.
pub view OrangeKey(viewport: Viewport) {
  live marked = game.lesson.world.works.marked_in(game.lesson.world.year())

  if is_tiny(viewport) and not @marked.is_empty() {
    <p class="orange-key">"Orange ponds will be cut off before the next rain."</p>
  }
}
