// A round sticker on top of the finished pile, which says where the magazine prints the key.
import math { pi }
import ./geometry { Point, Polygon, distance, oval, oval_sides }

pub const sticker_radius = 18.0

pub type PageNumber = Int where 1 <= it <= 999

pub data Sticker { page: PageNumber, center: Point }

// The sides lie just outside the circle, so nothing that it hides is taken to show.
pub fn Sticker.outline(self) -> Polygon {
  width = 2.0 * sticker_radius / (pi / F64(oval_sides)).cos()
  oval(@center, width, width)
}

// Returns the distance to the rim, which is negative for a spot under the sticker.
pub fn Sticker.distance_to(self, spot: Point) -> F64 { distance(@center, spot) - sticker_radius }
