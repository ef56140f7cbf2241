import ../tests/model { Model }

// These are far apart, so that a document's number is never its place.
const members: List<Int> = [3, 4, 70, 1000, 65_536, 16_777_217, 4_294_967_293, 4_294_967_294]

type Place = Int where 0 <= it < members.size

fn pair_at(places: (Int, Int)) -> Pair { Pair(Id(members[places.0]), Id(members[places.1])) }

test "the first pair that matches connect is the first that the model puts in one group" (
  matches: List<(Place, Place)>,
  pairs: List<(Place, Place)>,
) {
  model = Model { matches: matches.map(((one, other)) => (one, other)) }
  expect first_connected(model.matches.map(pair_at), pairs.map(pair => pair_at(pair)), members)
    == pairs.find_where(((first, second)) => model.are_together(first, second))
}

test "a route can pass through higher and lower documents, and needs every one of its matches" {
  route = [(2, 7), (7, 0), (0, 5), (5, 3)].map(pair_at)
  expect first_connected(route, [pair_at((2, 3))], members) == 0
  missing = each(route)
  expect first_connected(route.filter(pair => pair != missing), [pair_at((2, 3))], members) is none
}
