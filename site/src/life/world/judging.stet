// What the year remembers for the challenges, and the ticking of those that are met.
part of world

fn World.tick_off_challenges(edit self) {
  claim (old @challenges_met).is_prefix_of(@challenges_met)
  claim every challenge: Challenge {
    @challenges_met.has(challenge)
      == ((old @challenges_met).has(challenge) or challenge.is_met(old self))
  }

  for challenge in Challenge.all {
    if not @challenges_met.has(challenge) and challenge.is_met(self) {
      @challenges_met.push(challenge)
    }
  }
}

// These three are what the claims go by. They spell out the calendar on purpose, and don't use
// rules/water.stet's, so that a slip there can't change the code and its claims alike. A year has
// 360 days, of which the Rains are the first 90 and the Dry is the last 90.
spec fn World.is_in_same_year(self, other: World) -> Bool { @days / 360 == other.days / 360 }

spec fn World.is_lagoon_open_in_rains(self) -> Bool {
  @days % 360 < 90 and @works.is_open(lagoon_mouth, @level())
}

spec fn World.is_pond_cut_off_in_dry(self) -> Bool {
  @days % 360 >= 270 and any pond: Place { pond != :sea and not @works.has_way_out(pond, @level()) }
}

fn World.watch_water(edit self) {
  claim @this_year.was_lagoon_open_in_rains
    == (old @this_year.was_lagoon_open_in_rains or (old self).is_lagoon_open_in_rains())
  claim @this_year.was_pond_cut_off_in_dry
    == (old @this_year.was_pond_cut_off_in_dry or (old self).is_pond_cut_off_in_dry())

  if @season() == :rains and @works.is_open(lagoon_mouth, @level()) {
    @this_year.was_lagoon_open_in_rains = true
  }

  if @season() == :dry and not @works.cut_off_at(@level()).is_empty() {
    @this_year.was_pond_cut_off_in_dry = true
  }
}
