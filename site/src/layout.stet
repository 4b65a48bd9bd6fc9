// Where things are in the drawing of a tower.
import ./glass { Place }
import ./tower { Tower }

const column_width = 46
const shelf_gap = 100
pub const glass_height = 84

pub fn column_x(column: Int) -> Int { (column + 1) * column_width }

pub fn shelf_y(row: Int) -> Int { (row + 1) * shelf_gap }

// A glass is drawn with its foot at the origin, and this transform puts it in its place.
pub fn move_to(place: Place) -> Text { "translate({column_x(place.column)} {shelf_y(place.row)})" }

pub fn width(tower: Tower) -> Int {
  column_x(tower.glasses.map(glass => glass.place.column).max() else 0) + column_width
}

pub fn shelf_count(tower: Tower) -> Int { (tower.glasses.last()?.place.row else 0) + 1 }

pub fn floor_y(tower: Tower) -> Int { shelf_count(tower) * shelf_gap + 30 }
