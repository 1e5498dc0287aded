// Cuts a stroke's ink into slices of a few steps each. Together they fill just what its outline
// does, and each has far fewer crossings.
//
// A slice is the ink that its steps added to the sweep, and the nib where they began. Tracing each
// part of the stroke afresh won't do, since a side's pivot depends on the steps before it.

import ../geometry/grid { Edge, Grid, Node, signed_area }
import ../outlines/nib { Nib, Pose }
import ../outlines/sweep { Face }
import ../outlines/tracing { outline_on_grid, sweep_through }
import ./netting { Netting }

// A stroke that moves, and how it's traced.
pub data Trail { nib: read Nib, poses: [Pose], tolerance: F64, grid: Grid }

pub fn Trail.outline(self) -> List<List<Node>> { outline_on_grid(@nib, @poses, @tolerance, @grid) }

// Returns each slice's contours, whose winding count is never negative. Every slice but the last
// has at least `size` edges of the outline.
pub fn Trail.slices(self, size: Int) -> List<List<List<Node>>> {
  require @poses.size >= 2

  var slices = List<List<List<Node>>>(), faces = List<Face>(), start = 0
  sweep = sweep_through(@nib, @poses, @tolerance, @grid, so_far => {
    if so_far.edges.size - start >= size {
      slices.push(slice_of(faces, so_far.edges[start..], so_far.faces()))
      (faces, start) = (so_far.faces(), so_far.edges.size)
    }
  })

  slices.push(slice_of(faces, sweep.edges[start..], sweep.faces()))
  slices
}

// Takes the nib's faces before and after some steps, and the edges that those recorded.
fn slice_of(before: [Face], edges: [Edge], after: [Face]) -> List<List<Node>> {
  var netting = Netting.new()
  for face in before {
    if face.is_inked { netting.add_edge(face.to, face.from) }
  }

  for edge in edges { netting.add_edge(edge.from, edge.to) }
  for face in after {
    if face.is_inked { netting.add_edge(face.from, face.to) }
  }

  // The nib is ink already, and hides most of the slice's edges. But where rounding may have turned
  // part of it inside out, it could cancel other ink.
  if surrounds_its_middle(before) {
    for face in before { netting.add_edge(face.from, face.to) }
  }

  netting.contours()
}

// Whether no face runs clockwise about the mean of the corners.
fn surrounds_its_middle(faces: [Face]) -> Bool {
  if faces.is_empty() { return false }
  var x = i128(0), y = i128(0)
  for face in faces { (x, y) = (x + face.from.x, y + face.from.y) }
  middle = Node { x: Int(x / faces.size), y: Int(y / faces.size) }
  faces.all(face => signed_area(middle, face.from, face.to) >= 0)
}
