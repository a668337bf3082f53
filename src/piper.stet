// The geometry of a Piper diagram, and the marks that a sample gets on it.
import ./survey { Sample }
import ./water { Percent, Water, whole }

// A place on a slanted grid, whose origin is the calcium corner. `along` runs to the right, and
// `up` runs up and to the right at 60 degrees. Every edge of the diagram is `whole` long and
// follows this grid, so the geometry needs only whole numbers.
pub data Point { along: Int, up: Int }

pub const gap = whole / 5            // Between the triangles.
pub const anion_start = whole + gap  // Where the right-hand triangle begins.

// Calcium is at the left, magnesium at the top and sodium at the right.
fn cation_point(sample: Water) -> Point {
  claim result.along >= 0 and result.up >= 0 and result.along + result.up <= whole

  Point { along: sample.share(:sodium), up: sample.share(:magnesium) }
}

// Bicarbonate is at the left, sulfate at the top and chloride at the right.
fn anion_point(sample: Water) -> Point {
  claim result.along >= anion_start and result.up >= 0
  claim result.along + result.up <= anion_start + whole

  Point { along: anion_start + sample.share(:chloride), up: sample.share(:sulfate) }
}

// Where a line up and to the right from the cations meets one up and to the left from the anions.
fn project(cations: Point, anions: Point) -> Point {
  Point { along: cations.along, up: anions.along + anions.up - cations.along }
}

// The sample's places in the cation triangle, the anion triangle and the diamond.
pub fn points(sample: Water) -> [Point; 3] {
  claim result[0].along == sample.share(:sodium) and result[0].up == sample.share(:magnesium)
  claim result[1].along == anion_start + sample.share(:chloride)
    and result[1].up == sample.share(:sulfate)
  claim result[2].along == result[0].along
    and result[2].along + result[2].up == result[1].along + result[1].up

  cations = cation_point(sample)
  anions = anion_point(sample)
  [cations, anions, project(cations, anions)]
}

// Says which panel a point is in, if any: 0 and 1 are the triangles, and 2 is the diamond.
spec fn panel_at(point: Point) -> Int? {
  across = point.along + point.up
  if point.up >= 0 and point.along >= 0 and across <= whole { return 0 }
  if point.up >= 0 and point.along >= anion_start and across <= anion_start + whole { return 1 }
  if 0 <= point.along <= whole and anion_start <= across <= anion_start + whole { return 2 }
  none
}

// What a mark shows. The site's index picks its colour and shape, and the sample's number at that
// site is written inside it.
pub data Look { site: Size, number: Int, is_flagged: Bool }

pub data Mark { point: Point, look: Look }

pub fn marks(sample: Sample, site: Size, number: Int, tolerance: Percent) -> List<Mark> {
  claim result.size == if sample.analysis is :complete(_) { 3 } else { 0 }
  claim every panel, mark in result { panel_at(mark.point) == panel }
  claim if sample.analysis is :complete(measured) {
    every panel, mark in result {
      mark.point == points(measured)[panel]
        and mark.look == Look { site, number, is_flagged: not measured.is_balanced(tolerance) }
    }
  }

  :complete(measured) = sample.analysis else return []
  look = Look { site, number, is_flagged: not measured.is_balanced(tolerance) }
  points(measured).map(point => Mark { point, look })
}
