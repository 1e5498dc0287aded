// Closes the hairline gaps between level or upright sides that were meant to touch.
//
// A side's place is rounded several times on its way to the grid, so two that touch can land a few
// spacings apart. Such a gap is bridged with a box of ink. Moving the sides instead could turn a
// sliver inside out, and a run of close sides would have to move without limit.
//
// The sides come from the outlines, which carry on under other ink. A merged border's would stop at
// each slanted stroke across the seam, and leave a sliver of it open there.

import ../geometry/grid { Node }
import ./coarseness { Coarseness, same_grid }
import ./position { Position }

// In spacings. Each side can be rounded by nearly 3, and they may have been up to 1 apart.
const widest_seam = 8

// Part of a level line, whose `place` is its y, or of an upright one, whose `place` is its x. If
// `from` is less than `to`, the ink is on the side where the place is greater.
data Stretch { place: Int, from: Int, to: Int }

pub type Seams { level: List<Stretch>, upright: List<Stretch> }

pub fn Seams.new() -> Seams { Seams { level: [], upright: [] } }

// Takes one stroke's contours. The seams are on a grid that's `coarseness` times as coarse.
pub fn Seams.add(edit self, contours: [List<Node>], coarseness: Coarseness) {
  var level = List<Stretch>(), upright = List<Stretch>()
  for contour in contours {
    for index, start in contour {
      end = contour[(index + 1) % contour.size]
      if start.x != end.x and start.y != end.y { continue }
      [from, to] = [start, end].map(node => Position { node }.rounded(coarseness)) else never
      if from.x != to.x {
        level.push(Stretch { place: from.y, from: from.x, to: to.x })
      }

      if from.y != to.y {
        upright.push(Stretch { place: from.x, from: to.y, to: from.y })
      }
    }
  }

  // Where the pen was lifted, a contour may go out and back along a line that has no ink.
  @level.append(netted(level))
  @upright.append(netted(upright))
}

// Returns the boxes that close the seams, each as a counterclockwise contour.
pub fn Seams.bridges(take self) -> List<List<Node>> {
  var boxes = gaps_in(@level).map(gap => box(gap.from, gap.low, gap.to, gap.high))

  // Where two seams cross, the last of the blank is between the ends of those boxes.
  @add(boxes, same_grid)
  for gap in gaps_in(@upright) { boxes.push(box(gap.low, gap.from, gap.high, gap.to)) }

  boxes
}

fn box(left: Int, bottom: Int, right: Int, top: Int) -> List<Node> {
  [(left, bottom), (right, bottom), (right, top), (left, top)].map(((x, y)) => Node { x, y })
}

// What's between the places `low` and `high`, for the length that two sides face each other.
data Gap { low: Int, high: Int, from: Int, to: Int }

fn gaps_in(stretches: [Stretch]) -> List<Gap> {
  lowers = netted(stretches.filter(stretch => stretch.from > stretch.to))
  uppers = netted(stretches.filter(stretch => stretch.from < stretch.to))
  var gaps = List<Gap>()
  for width in 1..=widest_seam {
    var lower_at = 0, upper_at = 0
    while lowers.get(lower_at) is some(lower) and uppers.get(upper_at) is some(upper) {
      (from, to) = (max(lower.to, upper.from), min(lower.from, upper.to))
      if lower.place + width == upper.place and from < to {
        gaps.push(Gap { low: lower.place, high: upper.place, from, to })
      }

      if (lower.place + width, lower.from) < (upper.place, upper.to) {
        lower_at += 1
      } else {
        upper_at += 1
      }
    }
  }

  gaps
}

// Joins the stretches that overlap, and cancels those that run opposite ways. The result is sorted.
fn netted(stretches: [Stretch]) -> List<Stretch> {
  var changes = List<(Int, Int, Int)>()
  for Stretch { place, from, to } in stretches {
    changes.extend([(place, from, 1), (place, to, -1)])
  }

  changes.sort()

  var kept = List<Stretch>(), count = 0, sign = 0, start = 0
  for index, (place, at, change) in changes {
    count += change
    if changes.get(index + 1) is some(next) and (next.0, next.1) == (place, at) { continue }
    if count.sign() == sign { continue }
    if sign > 0 { kept.push(Stretch { place, from: start, to: at }) }
    if sign < 0 { kept.push(Stretch { place, from: at, to: start }) }
    (sign, start) = (count.sign(), at)
  }

  kept
}
