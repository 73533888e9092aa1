// Splits the definitions into a report's groups, and puts those in the report's order.

import ./components { are_between, are_connected }
import ./paths { reaches }
import ./schedule

// Where a definition is: its group's place in the order, and its own position in that group.
pub data Seat { group: Size, position: Size }

pub data Partition { groups: List<List<Size>>, seats: List<Seat> }

pub spec fn Partition.group_of(self, definition: Size) -> Size? { @seats.get(definition)?.group }

// Each definition is in just the seat that's given for it, and each group has some, in order.
pub spec fn Partition.is_seated(self) -> Bool {
  (every definition, seat in @seats {
    @groups.get(seat.group) is some(members) and members.get(seat.position) == definition
  })
    and every group, members in @groups {
      members.size > 0 and is_rising(members) and every position, definition in members {
        @seats.get(definition) is some(seat) and seat.group == group and seat.position == position
      }
    }
}

spec fn is_rising(members: [Size]) -> Bool {
  every at in 1..members.size { members[at - 1] < members[at] }
}

// No arrow leads to a later group, and the definitions in a group can all reach each other.
pub spec fn Partition.follows(self, arrows: [(Size, Size)]) -> Bool {
  are_between(arrows, @seats.size)
    and (every (from, to) in arrows { @seats[to].group <= @seats[from].group })
    and every members in @groups {
      every from in members {
        every to in members { reaches(arrows, from, to) }
      }
    }
}

// Definitions are numbered in the order of their declaration, and each arrow is a call.
pub fn Partition.of(definition_count: Size, arrows: [(Size, Size)]) -> Partition {
  proved require are_between(arrows, definition_count)
  claim result.seats.size == definition_count and result.is_seated() and result.follows(arrows)

  // Ranks depend on the order of the calls. Numbering the groups by their first definitions
  // doesn't.
  ranks = components.ranks(definition_count, arrows)
  var numbered = Map<Size, Size>(), numbers = List<Size>()
  for done, rank in ranks {
    invariant numbers.size == done
    invariant every at, number in numbers {
      number < numbered.size and numbered.key_at(number) == ranks[at]
    }

    invariant every number in 0..numbered.size { numbers.has(number) }

    numbers.push(numbered.position_or_insert(rank, 0))
  }

  links = arrows.map(((from, to)) => (numbers[from], numbers[to]))
  places = schedule.places(numbered.size, links, proof_only(numbered.keys()))
  prove every at, (from, to) in arrows {
    links[at] == (numbers[from], numbers[to]) and places[numbers[to]] <= places[numbers[from]]
  }

  prove are_connected(arrows, numbers.map(number => places[number]))
  seated(places.size, numbers.map(number => places[number]))
}

// `places` has the place of each definition's group.
fn seated(group_count: Size, places: [Size]) -> Partition {
  proved require every place in places { place < group_count }
  claim result.seats.size == places.size and result.groups.size == group_count
  claim every definition, place in places { result.seats[definition].group == place }
  claim if every group in 0..group_count { places.has(group) } { result.is_seated() }

  var groups = List.filled(group_count, List<Size>()), seats = List<Seat>()
  for definition, group in places {
    invariant every each, seat in seats {
      seat.group == places[each] and groups[seat.group].get(seat.position) == each
    }

    invariant every place, members in groups {
      is_rising(members) and every position, each in members {
        seats.get(each) is some(seat) and seat.group == place and seat.position == position
      }
    }

    seats.push(Seat { group, position: groups[group].size })
    groups[group].push(definition)
  }

  Partition { groups, seats }
}
