// The eels' day. They swim at every step, and grow and make up their minds once a day.
part of world

// The young arrive over this many days at the start of the flood, unless the wetland is full.
const arrival_days = 45
pub const most_swimming = 5000

// The baskets are emptied this often.
pub const lifting_days = 10

data Meeting { index: Size, passage: Passage, landmark: Landmark }

fn World.swim(edit self) -> List<Meeting> {
  (season, wet_share) = (@season(), shapes.share_at(F32(@level()) / 100))
  var meetings = List<Meeting>()
  @stock.tend((index, edit eel) => match eel.course {
    :in_pond(pond) => swimming.circle(edit eel, pond, wet_share, step_seconds)
    :in_channel(passage) => {
      is_open = @waterways.is_open(passage.route)
      landmark = swimming.follow(edit eel, passage, is_open, step_seconds) else return
      meetings.push(Meeting { index, passage, landmark })
      if landmark == :far_end and passage.toward != :sea {
        habit = habit_of(eel.stage(), season)
        eel.course = habit.course_from(passage.toward, habit.onward, @waterways, edit @rng)
      }
    }
  })

  meetings
}

fn World.settle(edit self, meeting: Meeting) {
  require meeting.index < @stock.swimming.size
  spec eel = (old @stock.swimming)[meeting.index]
  spec route = meeting.passage.route
  spec is_caught = meeting.landmark == :trap
    and (old @stock.traps).get(route) is some(basket)
    and eel.thickness() >= basket.weave
    and basket.held.size < trap.capacity
  spec is_at_sea = meeting.landmark == :far_end and meeting.passage.toward == :sea
  spec spawns = is_at_sea and eel.stage() == :silver

  // Any trap holds an eel that's thick enough while it has room, in a creek or in a cut channel.
  claim identical(
    @stock.held_at(route),
    if is_caught { (old @stock).held_at(route) + [eel] } else { (old @stock).held_at(route) },
  )

  // Only an eel that reaches the sea goes to it, and only a silver one spawns.
  claim @stock.gone_to_sea == old @stock.gone_to_sea + Int(is_at_sea)
  claim @this_year.spawners == old @this_year.spawners + Int(spawns)
  claim @this_year.spawners_by_lagoon
    == old @this_year.spawners_by_lagoon + Int(spawns and route == lagoon_mouth)

  claim every id: RouteId { @has_same_works(old self, id) }

  match meeting.landmark {
    :sill => @traffic.count(@season(), meeting.passage.route, meeting.passage.toward)
    :trap => _ = @stock.meet_trap(meeting.index, meeting.passage.route)
    :far_end => if meeting.passage.toward == :sea {
      @leave_for_sea(meeting.index, meeting.passage.route)
    }
  }
}

// A young eel that finds its way in closed goes back to sea too, but doesn't spawn.
fn World.leave_for_sea(edit self, index: Size, mouth: RouteId) {
  if @stock.swimming[index].stage() == :silver {
    @this_year.spawners += 1
    if mouth == lagoon_mouth { @this_year.spawners_by_lagoon += 1 }
  }

  @stock.go_to_sea(index)
}

fn World.begin_day(edit self) {
  @days += 1
  if @days % year_days == 0 { @past_years.push(replace(edit @this_year, Tally {})) }
  if @day() % water.season_days == 0 { @traffic.begin(@season()) }
  @survey()
  @welcome_young()
  @feed_and_stir()
  if @day() % lifting_days == lifting_days - 1 { @lift_traps() }
}

fn World.lift_traps(edit self) {
  spec traps = @stock.traps
  for id in @stock.traps.keys() {
    invariant every route: RouteId { @stock.traps.get(route)?.weave == traps.get(route)?.weave }

    @this_year.add_catch(@stock.lift_trap(id))
  }
}

fn World.welcome_young(edit self) {
  day = @day() - water.season_days
  if day < 0 or day >= arrival_days { return }
  run = yearbook.young_from(@past_years.last()?.spawners else yearbook.enough_spawners)
  for _ in run * day / arrival_days..run * (day + 1) / arrival_days {
    if @stock.swimming.size >= most_swimming { return }
    mouth = @rng.choice(@waterways.at(:sea).exits) else return
    @stock.admit(newcomers.from_the_sea(mouth, edit @rng))
    @this_year.arrived += 1
  }
}

fn World.feed_and_stir(edit self) {
  season = @season()
  @stock.tend((_, edit eel) => {
    :in_pond(pond) = eel.course else return
    if @rng.chance(0.75 * @waterways.plenty(pond)) { eel.grow() }
    habit = habit_of(eel.stage(), season)
    eel.course = habit.course_from(pond, habit.daily, @waterways, edit @rng)
  })
}
