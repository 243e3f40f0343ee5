// Places in the world, and the six sides by which they touch.

// A cube of space. The y axis points up, and everything below y = 0 is solid ground.
pub data Cell { x: i32, y: i32, z: i32 }

pub type Side = below | above | west | east | north | south

pub table opposite(side: Side) -> Side {
  :below => :above
  :above => :below
  :west  => :east
  :east  => :west
  :north => :south
  :south => :north
}

// Returns the cell on that side, or none where the coordinates run out.
pub fn Cell.beside(self, side: Side) -> Cell? {
  match side {
    :below => Cell { ..self, y: try @y.checked_sub(1) }
    :above => Cell { ..self, y: try @y.checked_add(1) }
    :west => Cell { ..self, x: try @x.checked_sub(1) }
    :east => Cell { ..self, x: try @x.checked_add(1) }
    :north => Cell { ..self, z: try @z.checked_sub(1) }
    :south => Cell { ..self, z: try @z.checked_add(1) }
  }
}

// Two cells touch if they're one step apart along one axis.
pub spec fn touches(a: Cell, b: Cell) -> Bool {
  (Int(a.x) - b.x).abs() + (Int(a.y) - b.y).abs() + (Int(a.z) - b.z).abs() == 1
}

pub proof fn sides_are_the_touching_cells(a: Cell, b: Cell) {
  claim touches(a, b) == any side: Side { a.beside(side) == b }
}

pub proof fn sides_are_mutual() {
  claim every a: Cell, side: Side {
    if a.beside(side) is some(b) { b != a and b.beside(opposite(side)) == a }
  }
}
