import ./tile { Tile, Zoom }

pub fn at(zoom: Zoom, x: Int, y: Int) -> Tile { Tile { zoom, x, y } }
