import ./builder { build_house }
import ./course { Place }
import ./fixtures { grandpas_house }

// From the top of the chart, its sleepers are Dad, Uncle, Rover, Nana, Auntie and Mum.
const house_7 = build_house(7)

test "one or two names, in any order and capitals, keep just those sleepers awake" {
  expect keep_awake(house_7, each("dad", "Dad")) == house_7.with_awake([0])
  expect keep_awake(house_7, each("uncle,mum", "MUM,uncle")) == house_7.with_awake([1, 5])
}

test "any other names are refused" {
  expect keep_awake(house_7, each("", ",", "dad,", ",dad", "dad,,mum")) fails :empty_name
  expect keep_awake(house_7, each("cook", "dad,cook")) fails :stranger("cook")
  expect keep_awake(house_7, each("pip", "dad mum", "dad, mum", "däd")) fails :stranger(_)
  expect keep_awake(house_7, "dad,Dad") fails :repeated(:dad)
  expect keep_awake(house_7, "uncle,nana,auntie") fails :too_many_names
}

test "a night is refused if the snores that are left can't cover a floor" {
  expect keep_awake(house_7, each("dad,uncle", "rover,nana", "auntie,mum")) fails :no_way
}

test "a way may change rooms, but not go diagonally" {
  // With nobody else snoring, Grandpa's room has 4 at most, and Nana's has 2.
  var house = grandpas_house(0)
  house.rooms[0].creaks = [4, 4, 4, 5, 5, 5]
  house.rooms[1].creaks = [3, 3, 2, 2, 2, 2]
  expect has_way_through(house)

  house.rooms[1].creaks[2] = 3
  expect not has_way_through(house)
}

// Walks the course by the race's own rules, keeping every place that can be reached. The rhythms
// all repeat after 2,520 beats, so if that long brings no new place, nothing will.
fn search_gets_home(house: House) -> Bool {
  var places: List<Place> = [Place {}], beat = 0, last_found = 0
  while beat <= last_found + 2520 {
    for place in copy places {
      for side in Side.all {
        :quiet(onto) = place.attempt(:step(side), house, beat) else continue
        if onto.is_home() { return true }
        if not places.has(onto) {
          places.push(onto)
          last_found = beat
        }
      }
    }

    beat += 1
  }

  false
}

test "a night is played just if a search gets home, after any nudges" (
  seed: Int,
  one: RoomId,
  other: RoomId,
  nudges: List<RoomId>,
) {
  var house = build_house(seed).with_awake([one, other])
  is_played = has_way_through(house)
  for room in nudges { house = house.nudged(room) }
  expect is_played == search_gets_home(house)
}
