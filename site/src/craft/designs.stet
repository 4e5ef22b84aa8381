// Outlines that are ready to use.
import ../rules/shape { Point, point }
import ./outline { Outline }
import ./sketch { underground }

pub type Design = cairn | wall | shelter

// What to build, and what to leave open in it.
pub data Plan { solid: List<Point> = [], opening: List<Point> = [] }

pub fn Design.plan(self, center: Int) -> Plan {
  match self {
    :cairn => Plan { solid: mirrored(center, [(800, 300), (660, 950), (440, 1600), (200, 2050)]) }
    :wall => Plan { solid: mirrored(center, [(1500, 1150)]) }
    :shelter => Plan {
      solid: mirrored(center, [(1750, 500), (1620, 1200), (1300, 1850), (800, 2350), (300, 2580)]),
      opening: mirrored(center, [(470, 500), (400, 950), (270, 1350)]),
    }
  }
}

pub fn Plan.add_to(self, edit wanted: Outline) {
  wanted.add(@solid)
  wanted.cut(@opening)
}

// A polygon that stands on the ground, from its half widths at rising heights.
fn mirrored(center: Int, levels: [(Int, Int)]) -> List<Point> {
  side = [(levels[0].0, underground)] + levels
  side.map(((half, y)) => point(center + half, y))
    + side.reversed().map(((half, y)) => point(center - half, y))
}

// The outline that the viewer finds on arriving: one of each.
pub fn first_outline() -> Outline {
  var wanted = Outline()
  Design.cairn.plan(1150).add_to(edit wanted)
  Design.wall.plan(4150).add_to(edit wanted)
  Design.shelter.plan(8000).add_to(edit wanted)
  wanted
}
