// Says what merged contours are. That's the form that ink takes once it's been rounded to a grid.

import ../geometry/grid { Node }
import ./allowance { no_crossings }
import ./coarseness { same_grid }
import ./corners { Corners }
import ./overlay { Overlay, overlay_of }

// Closed contours whose winding count is 1 in the ink and 0 everywhere else, and no two of whose
// edges cross. They aren't tidy yet: they may touch, run straight on through a node, or go out and
// back along one line, and nothing says which hole belongs to which shape.
pub data Merged { contours: List<List<Node>> }

pub fn Merged.overlay(self) -> Overlay {
  overlay_of(Corners.of(@contours), same_grid, no_crossings) catch _ {
    panic("merged contours never cross")
  }
}
