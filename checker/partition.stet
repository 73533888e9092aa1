// Splits the definitions into a report's groups, and puts those in the report's order.

import ./components { are_between }
import ./schedule

// Where a definition is: its group's place in the order, and its own position in that group.
pub data Seat { group: Size, position: Size }

pub data Partition { groups: List<List<Size>>, seats: List<Seat> }

// Definitions are numbered in the order of their declaration, and each arrow is a call.
pub fn Partition.of(definition_count: Size, arrows: [(Size, Size)]) -> Partition {
  proved require are_between(arrows, definition_count)

  // Ranks depend on the order of the calls. Numbering the groups by their first definitions
  // doesn't.
  var ranks = Map<Size, Size>(), numbers = List<Size>()
  for rank in components.ranks(definition_count, arrows) {
    numbers.push(ranks.position_or_insert(rank, 0))
  }

  places = schedule.places(ranks.size, arrows.map(((from, to)) => (numbers[from], numbers[to])))
  seated(places.size, numbers.map(number => places[number]))
}

// `places` has the place of each definition's group.
fn seated(group_count: Size, places: [Size]) -> Partition {
  proved require every place in places { place < group_count }

  var groups = List.filled(group_count, List<Size>()), seats = List<Seat>()
  for definition, group in places {
    seats.push(Seat { group, position: groups[group].size })
    groups[group].push(definition)
  }

  Partition { groups, seats }
}
