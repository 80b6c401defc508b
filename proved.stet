// What callers can rely on, from a text to its shape and back. These call the real functions.

import ./src/lemmas/no_gaps
import ./src/lemmas/reading { is_unambiguous, nests_well }
import ./src/lemmas/reading_back { text_spells, unlabeled_text_spells }
import ./src/lemmas/repairing { valid_is_repairable }
import ./src/lemmas/same_arcs
import ./src/reader { read_draft }
import ./src/rules/arcs { arcs_in, arcs_spelled }
import ./src/rules/gaps { is_gapless }
import ./src/rules/grammar { spells, tree_of }
import ./src/rules/printed_numbers { points_survive_printing }
import ./src/rules/repair_reports { report_of, reports_due }
import ./src/rules/repairable_shapes { is_repairable }
import ./src/rules/repaired_shapes { is_repaired }
import ./src/rules/written_text { dimensions_shown, label_for, tree_for }
import ./wkt { Dimensions, Geometry, Shape, parse, parse_repairing, write, write_unlabeled }

// Every spelling of a valid shape is accepted, and is read as that shape.
pub proof fn parse_accepts(text: Str, shape: Shape) {
  require spells(text, shape.dimensions, shape.geometry)
  claim parse(text) == shape

  valid_is_repairable(shape.geometry, shape.dimensions, 0)
  draft_is_read(text, shape.dimensions, shape.geometry)
}

// So is every spelling of a shape with open rings, if the caller allows repair.
pub proof fn parse_repairing_accepts(text: Str, dimensions: Dimensions, geometry: Geometry) {
  require spells(text, dimensions, geometry), is_repairable(geometry, dimensions, 0)
  claim parse_repairing(text) returns repaired
    and repaired.shape.dimensions == dimensions
    and is_repaired(geometry, repaired.shape.geometry, dimensions)
    and repaired.repairs.map(report_of) == reports_due(geometry, dimensions)

  draft_is_read(text, dimensions, geometry)
}

// Writing a shape and reading it back gives the same shape. That `coordinate_in` reads back each
// of its numbers is only tested.
pub proof fn reads_back(shape: Shape) {
  require points_survive_printing(tree_for(shape.geometry, label_for(shape.dimensions)))
  claim parse(write(shape)) == shape

  text_spells(shape.geometry, shape.dimensions)
  if write(shape) returns text { parse_accepts(text, shape) }
}

// Without labels, the same geometry is read back, so no number is lost or moved, and no measure
// becomes a height. Only a shape with no points loses its dimensions.
pub proof fn unlabeled_reads_back(shape: Shape) {
  spec shown = dimensions_shown(shape.geometry, shape.dimensions)

  require points_survive_printing(tree_for(shape.geometry, label_for(shape.dimensions)))

  claim parse(write_unlabeled(shape)) returns read
    and read.geometry == shape.geometry
    and read.dimensions == shown

  if shown == :xym {
    text_spells(shape.geometry, shape.dimensions)
  } else {
    unlabeled_text_spells(shape.geometry, shape.dimensions)
  }

  valid_is_repairable(shape.geometry, shown, 0)
  if write_unlabeled(shape) returns text { draft_is_read(text, shown, shape.geometry) }
}

// No curve has a gap between its pieces, however its shape was made.
pub proof fn has_no_gap(shape: Shape) {
  claim is_gapless(shape.geometry)

  no_gaps.valid_is_gapless(shape.geometry, shape.dimensions, 0)
}

// A shape has just the arcs of its text, point for point, even if it was repaired.
pub proof fn reading_keeps_arcs(text: Str) {
  claim if parse(text) returns shape {
    tree_of(text) is some(tree) and arcs_in(shape.geometry) == arcs_spelled(tree)
  }

  claim if parse_repairing(text) returns repaired {
    tree_of(text) is some(tree) and arcs_in(repaired.shape.geometry) == arcs_spelled(tree)
  }

  if tree_of(text) is some(tree) and read_draft(text) returns draft {
    same_arcs.tree_has_arcs(tree, draft.geometry)
    if parse_repairing(text) returns repaired {
      same_arcs.repair_keeps_arcs(draft.geometry, repaired.shape.geometry, draft.dimensions)
    }
  }
}

proof fn draft_is_read(text: Str, dimensions: Dimensions, geometry: Geometry) {
  require spells(text, dimensions, geometry), is_repairable(geometry, dimensions, 0)
  claim read_draft(text) returns draft
    and draft.dimensions == dimensions
    and draft.geometry == geometry

  if tree_of(text) is some(tree) {
    nests_well(tree, geometry, dimensions, 0)
    if read_draft(text) returns draft { is_unambiguous(tree, geometry, draft.geometry) }
  }
}
