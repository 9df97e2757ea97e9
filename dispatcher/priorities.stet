// Takes the server's priority areas. The order that they give is in ranking.stet.

part of dispatcher

// A priority area as a caller gives it, before it's checked. The tile may be of any size, and
// needn't be in the project area. Urgency is 1 or more.
pub data PriorityArea { tile: Address, urgency: Int }

// Replaces all the priority areas. Squares that are out stay out.
export fn Dispatcher.set_priorities(edit self, areas: [PriorityArea]) fails Problem {
  claim succeeds == every area in areas { area.tile.tile() is not none and area.urgency >= 1 }
  claim if succeeds {
    @ranking.priority_areas.size == areas.size and every i, checked in @ranking.priority_areas {
      areas[i].tile.tile() == checked.tile and areas[i].urgency == checked.urgency
    }
  }

  claim identical(@board, old @board)

  checked = areas.map(area => checked_area(area))
  @ranking = Ranking(@board.squares.keys(), checked)
}

fn checked_area(area: PriorityArea) -> ranking.PriorityArea fails Problem {
  urgency = Urgency.of(area.urgency) else fail :invalid_urgency
  ranking.PriorityArea { tile: checked_tile(area.tile), urgency }
}
