// The date, and a chart of this year's water.
import ../rules/water { Height, Season, Year, season_days, year_days }
import ./game
import ./tools

const chart_width = 300.0
const chart_floor = 84.0

fn x_of(day: Int) -> F64 { F64(day) * chart_width / F64(year_days) }
fn y_of(height: Int) -> F64 { chart_floor - F64(height) * 0.4 }

fn outline_of(year: Year) -> Text {
  var points = "0,{chart_floor}"
  for day in 0..year_days by 9 { points.add(" {x_of(day)},{y_of(year.level_on(day))}") }
  "{points} {chart_width},{y_of(year.low)} {chart_width},{chart_floor}"
}

pub view Almanac() {
  live number = game.lesson.world.year_number()
  live year = Year.numbered(@number)
  live day = game.lesson.world.day()
  live level = @year.level_on(@day)

  <section class="almanac">
    <header>
      <h2>"Year {@number + 1} · {water.season_of(@day).title}"</h2>
      <span class="muted">{water.weather_in(@number).title}</span>
    </header>
    <svg class="chart" viewBox="0 0 300 98" role="img" aria-label="The water through this year">
      <polygon points={outline_of(@year)} fill="#1d6673"/>
      for season in Season.all {
        start = x_of(Int(season) * season_days)
        <line x1={start} x2={start} y1="0" y2="98" stroke="#ffffff1c"/>
        <text x={start + 5} y="96">{season.title}</text>
      }
      <line
        x1="0"
        x2="300"
        y1={y_of(@year.low)}
        y2={y_of(@year.low)}
        stroke="#ff9a45"
        stroke-dasharray="5 3"
      />
      if tools.tool is :channel | :wall {
        y = y_of(if tools.tool == :wall { tools.wall_top } else { tools.bed })
        <line x1="0" x2="300" y1={y} y2={y} stroke="white"/>
        <text x="112" y={if y < 20 { y + 11 } else { y - 4 }} text-anchor="middle">
          "your {tools.tool.name}"
        </text>
      }
      <circle cx={x_of(@day)} cy={y_of(@level)} r="4" fill="white"/>
    </svg>
    <p>"The water is at {@level} cm. Low water will be {@year.low} cm."</p>
  </section>
}
