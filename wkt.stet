// Reads and writes shapes as well-known text (WKT), such as POLYGON((0 0, 4 0, 4 3, 0 0)).

pub module

import ./src/points

pub type Coordinate = points.Coordinate
pub type Dimensions = points.Dimensions
pub type Point = points.Point
