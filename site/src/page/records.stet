// The yearbook, as a table for a class to compare one year with another.
import fields
import extra/data_table
import widgets/dialog
import ../life/world { World, lifting_days }
import ../life/yearbook { enough_spawners }
import ../rules/water
import ./game

data Line {
  year: Int,
  low: Int,
  arrived: Int,
  spawners: Int,
  taken: Int,
  young: Int,
  kilograms: Int,
}

Line is fields.Fields

fn lines_of(world: World) -> List<Line> {
  tallies = world.past_years + [world.this_year]
  List.filled_by(tallies.size, index => Line {
    year: index + 1,
    low: water.weather_in(index).low,
    arrived: tallies[index].arrived,
    spawners: tallies[index].spawners,
    taken: tallies[index].taken,
    young: tallies[index].young_taken,
    kilograms: tallies[index].kilograms(),
  })
}

pub view Records(on.close) {
  live columns = [
    data_table.column("year", "Year", width: 70),
    data_table.column("low", "Low water (cm)", width: 150, numeric: true),
    data_table.column("arrived", "Young arrived", width: 140, numeric: true),
    data_table.column("spawners", "Silver to sea", numeric: true),
    data_table.column("taken", "Eels taken", numeric: true),
    data_table.column("young", "Young taken", numeric: true),
    data_table.column("kilograms", "Catch (kg)", numeric: true),
  ]
  live lines = lines_of(game.lesson.world)
  live table = data_table.table(@lines, line => "{line.year}", @columns, is_paged: false)

  <dialog.Dialog class="records" aria-label="Yearbook" on.close={on.close()}>
    <h2 tabindex="-1" autofocus>"Yearbook"</h2>
    if not game.lesson.group.is_empty() { <h3 class="group">{game.lesson.group}</h3> }
    <p>
      "The latest year isn't over yet. The traps are emptied every {lifting_days} days. "
      "If fewer than {enough_spawners} silver eels reach the sea, fewer young arrive the next year."
    </p>
    <data_table.Table table={@table} label="Years" style.max-height="55vh"/>
    <footer><button on.click={on.close()}>"Close"</button></footer>
  </dialog.Dialog>
}
