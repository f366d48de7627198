// The ids of the grid's elements. A cell holds a tile, which is its button, and any replay's path.
import ./rules/machine { Spot }

pub fn cell(spot: Spot) -> HtmlName { "cell-{spot.state}-{spot.event}" }

pub fn tile(spot: Spot) -> HtmlName { "tile-{spot.state}-{spot.event}" }
