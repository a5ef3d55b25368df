// A scanned interior, stored as one byte for each occupied cube.

pub module

import ./geometry
import ./grid

pub type Coordinate = geometry.Coordinate
pub type Point = geometry.Point
pub type Cuboid = geometry.Cuboid
pub type CellSize = grid.CellSize
pub type Depth = grid.Depth
pub type Grid = grid.Grid
pub type GridError = grid.GridError
