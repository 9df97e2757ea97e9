// Takes the server's priority areas. The order that they give is in ranking.stet.

part of dispatcher

// The tile may be of any size, and needn't be in the project area. Urgency is 1 or more.
pub data PriorityArea { tile: Address, urgency: Int }

// Replaces all the priority areas. Squares that are out stay out.
export fn Dispatcher.set_priorities(edit self, areas: [PriorityArea]) fails Problem {
  claim succeeds == every area in areas { area.tile.tile() is not none and area.urgency >= 1 }
  claim if succeeds {
    @ranking.places.size == areas.size and every i, place in @ranking.places {
      areas[i].tile.tile() == place.tile and areas[i].urgency == place.urgency
    }
  }

  claim identical(@board, old @board)

  places = areas.map(area => checked_place(area))
  @ranking = Ranking(@board.squares.keys(), places)
}

fn checked_place(area: PriorityArea) -> Place fails Problem {
  urgency = Urgency.of(area.urgency) else fail :invalid_urgency
  Place { tile: checked_tile(area.tile), urgency }
}
