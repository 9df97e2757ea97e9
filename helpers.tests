import ./tile { Tile, Zoom }

pub fn at(zoom: Zoom, x: Int, y: Int) -> Tile { Tile { zoom, x, y } }

// A row of squares that each border the next.
pub fn street(size: Size) -> List<Tile> { List.filled_by(size, x => at(10, x, 0)) }
