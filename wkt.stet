// Reads and writes shapes as well-known text (WKT), such as POLYGON((0 0, 4 0, 4 3, 0 0)).

pub module

import ./src/errors
import ./src/geometry
import ./src/points
import ./src/reader
import ./src/shapes
import ./src/writer

pub type Shape = shapes.Shape
pub type Geometry = geometry.Geometry
pub type Kind = geometry.Kind
pub type Polygon = geometry.Polygon
pub type Ring = geometry.Ring
pub type Line = geometry.Line
pub type Point = points.Point
pub type Coordinate = points.Coordinate
pub type Dimensions = points.Dimensions

pub type Error = errors.Error
pub type Problem = errors.Problem
pub type Expected = errors.Expected
pub type Place = errors.Place

// Reads one shape, which has to take up the whole text.
pub fn parse(text: Str) -> Shape fails Error {
  draft = reader.read_draft(text)
  Shape.new(draft.dimensions, take draft.geometry)
}

// Returns the shape's text. Heights and measures are always labeled, so no reader has to guess.
pub fn write(shape: Shape) -> Text { writer.write(shape) }
