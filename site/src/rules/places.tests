// The routes that tests in several files work on.

// Moon Pond starts with no way in, and Lava Pool with a creek that only a flood fills.
pub const moon_link = route_between(:moon, :heron)
pub const lava_link = route_between(:lava, :reed)

// This has the starting wetland's trap.
pub const trapped_creek = route_between(:swamp, :lagoon)

pub const swan_mouth = route_between(:swan, :sea)

// These are the only ways to the sea, until another is cut.
pub const creek_mouths: List<RouteId> = [lagoon_mouth, swan_mouth]

// Cut to 40 cm, these leave no pond of the starting wetland cut off in an ordinary Dry.
pub const links_for_a_dry: List<RouteId> = [
  route_between(:reed, :swamp),
  lava_link,
  route_between(:spring, :swamp),
  moon_link,
  route_between(:duck, :swan),
]

// Coarse traps in these make a good catch.
pub const six_creeks: List<RouteId> = [
  lagoon_mouth,
  swan_mouth,
  trapped_creek,
  route_between(:swamp, :swan),
  route_between(:frog, :swamp),
  route_between(:heron, :swan),
]

// The page's tests find a route's button by its title, so the titles are spelled out here.
test "each route is named for the places that it joins" {
  expect routes.map(route => route.title()) == [
    "Tea-tree Lagoon to the sea",
    "Swan Reach to the sea",
    "Sedge Hollow to the sea",
    "Duck Hole to the sea",
    "Great Swamp to Tea-tree Lagoon",
    "Tea-tree Lagoon to Swan Reach",
    "Great Swamp to Swan Reach",
    "Reed Pond to Tea-tree Lagoon",
    "Reed Pond to Great Swamp",
    "Sedge Hollow to Tea-tree Lagoon",
    "Reed Pond to Sedge Hollow",
    "Lava Pool to Reed Pond",
    "Frog Marsh to Reed Pond",
    "Lava Pool to Frog Marsh",
    "Frog Marsh to Great Swamp",
    "Frog Marsh to Spring Pond",
    "Spring Pond to Great Swamp",
    "Spring Pond to Heron Pool",
    "Heron Pool to Great Swamp",
    "Heron Pool to Swan Reach",
    "Moon Pond to Spring Pond",
    "Moon Pond to Heron Pool",
    "Heron Pool to Duck Hole",
    "Duck Hole to Swan Reach",
  ]
}
