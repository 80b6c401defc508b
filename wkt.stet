// Reads and writes shapes as well-known text (WKT), such as POLYGON((0 0, 4 0, 4 3, 0 0)).

pub module

must only panic explicitly

import decimal

import ./src/errors
import ./src/geometry
import ./src/lemmas/labels
import ./src/lemmas/repairing
import ./src/points
import ./src/reader
import ./src/repairs
import ./src/rules/first_fault { is_geometry_fault }
import ./src/rules/grammar { spells }
import ./src/rules/repair_reports { report_of, reports_due }
import ./src/rules/repairable_shapes { is_repairable }
import ./src/rules/repaired_shapes { is_repaired }
import ./src/rules/valid_shapes { is_valid }
import ./src/rules/written_text { holds_point, label_for, text_of, tree_for, without_labels }
import ./src/shapes
import ./src/writer

pub type Shape = shapes.Shape
pub type Geometry = geometry.Geometry
pub type Kind = geometry.Kind
pub type Polygon = geometry.Polygon
pub type Ring = geometry.Ring
pub type Line = geometry.Line
pub type Arcs = geometry.Arcs
pub type Piece = geometry.Piece
pub type Curve = geometry.Curve
pub type Surface = geometry.Surface
pub type Point = points.Point
pub type Coordinate = points.Coordinate
pub type Dimensions = points.Dimensions

pub type Error = errors.Error
pub type Problem = errors.Problem
pub type Expected = errors.Expected
pub type Place = errors.Place

pub type Repair = repairs.Repair

pub data Repaired { shape: Shape, repairs: List<Repair> }

// Reads one shape, which has to take up the whole text. An unclosed ring is refused.
pub fn parse(text: Str) -> Shape fails Error {
  claim terminates
  claim never panics except ["deep recursion"]
  claim if succeeds { spells(text, result.dimensions, result.geometry) }
  claim if reader.read_draft(text) returns read {
    succeeds == is_valid(read.geometry, read.dimensions, 0)
      and if succeeds {
        result.geometry == read.geometry and result.dimensions == read.dimensions
      }
      and if fails error { is_geometry_fault(read.geometry, read.dimensions, 0, error) }
  } else {
    fails
  }

  draft = reader.read_draft(text)
  Shape.new(draft.dimensions, take draft.geometry)
}

// Like `parse`, but closes each unclosed ring by repeating its first point, and lists those repairs
// in the order of the text. A ring that ends in an arc gets a new straight piece for that point.
// Every other fault is still refused.
pub fn parse_repairing(text: Str) -> Repaired fails Error {
  claim terminates
  claim never panics except ["deep recursion"]
  claim succeeds
    == (reader.read_draft(text) returns read and is_repairable(read.geometry, read.dimensions, 0))
  claim if succeeds {
    reader.read_draft(text) returns read
      and result.shape.dimensions == read.dimensions
      and is_repaired(read.geometry, result.shape.geometry, read.dimensions)
      and result.repairs.map(report_of) == reports_due(read.geometry, read.dimensions)
  }

  // A fault in the shape is the first one that repair leaves.
  claim if reader.read_draft(text) returns read and fails error {
    any closed: Geometry {
      is_repaired(read.geometry, closed, read.dimensions)
        and is_geometry_fault(closed, read.dimensions, 0, error)
    }
  }

  // Allowing repair does no harm to a text that doesn't need it.
  claim if parse(text) returns shape {
    succeeds and result.shape == shape and result.repairs.is_empty()
  }

  var draft = reader.read_draft(text)
  spec before = draft.geometry
  made = repairs.close_rings(edit draft.geometry, draft.dimensions)
  proof repairing.repair_makes_valid(before, draft.geometry, draft.dimensions, 0)
  proof repairing.valid_needs_no_repair(before, draft.geometry, draft.dimensions, 0)
  Repaired { shape: Shape.new(draft.dimensions, take draft.geometry), repairs: made }
}

// Returns the shape's text. Heights and measures are always labeled, so no reader has to guess.
pub fn write(shape: Shape) -> Text {
  claim terminates
  claim never panics except ["deep recursion", decimal.Unbounded.text]
  claim result == text_of(tree_for(shape.geometry, label_for(shape.dimensions)))

  writer.write(shape.geometry, writer.label_of(shape.dimensions))
}

// Like `write`, but leaves out the labels, for tools that refuse them. An XYM shape that has a
// point keeps its labels, since without them its measures would be read as heights.
pub fn write_unlabeled(shape: Shape) -> Text {
  claim terminates
  claim never panics except ["deep recursion", decimal.Unbounded.text]

  spec labeled = tree_for(shape.geometry, label_for(shape.dimensions))
  claim result == text_of(
    if shape.dimensions == :xym and holds_point(labeled) {
      labeled
    } else {
      without_labels(labeled)
    }
  )

  proof labels.only_labels_are_left_out(shape.geometry, label_for(shape.dimensions))
  proof labels.has_point_finds_any(shape.geometry, label_for(shape.dimensions))
  needs_labels = shape.dimensions == :xym and geometry.has_point(shape.geometry)
  writer.write(shape.geometry, label: if needs_labels { :xym } else { none })
}
