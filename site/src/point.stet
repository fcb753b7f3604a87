// Where an atom rests. Points are whole numbers, so that every question about a cooled cluster has
// an exact answer, and a cluster can be saved without rounding.
import json { Json }
import ./vector { Vector }

// The distance between two atoms that touch.
pub const atom_width = 1000

// The distance between two rows of a perfect crystal.
const row_height = 866

pub data Point { x: Int, y: Int }
pub Point is Json

pub fn Point.plus(self, other: Point) -> Point { Point { x: @x + other.x, y: @y + other.y } }
pub fn Point.minus(self, other: Point) -> Point { Point { x: @x - other.x, y: @y - other.y } }
pub fn Point.dot(self, other: Point) -> Int { @x * other.x + @y * other.y }
pub fn Point.cross(self, other: Point) -> Int { @x * other.y - @y * other.x }

pub fn Point.turned_sixty(self) -> Point {
  Point { x: @x / 2 - @y * row_height / atom_width, y: @y / 2 + @x * row_height / atom_width }
}

pub fn Point.is_within(self, distance: Int, other: Point) -> Bool {
  claim result == is_nearer(self, other, distance)

  (across, down) = (@x - other.x, @y - other.y)
  across * across + down * down < distance * distance
}

pub spec fn is_nearer(a: Point, b: Point, distance: Int) -> Bool {
  opaque

  (a.x - b.x) * (a.x - b.x) + (a.y - b.y) * (a.y - b.y) < distance * distance
}

pub fn Point.vector(self) -> Vector { Vector { x: F64(@x), y: F64(@y) } / F64(atom_width) }

pub fn Point.nearest(position: Vector) -> Point {
  Point { x: nearest_coordinate(position.x), y: nearest_coordinate(position.y) }
}

fn nearest_coordinate(widths: F64) -> Int {
  (widths * F64(atom_width)).round().to_int() else panic("an atom's position isn't a number")
}

pub fn middle_of(points: [Point]) -> Point {
  if points.is_empty() { return Point { x: 0, y: 0 } }
  Point { x: points.sum(p => p.x) / points.size, y: points.sum(p => p.y) / points.size }
}

// Reads a picture of a crystal, in which each "o" is an atom, and a column is half an atom wide.
pub fn from_picture(picture: Str) -> List<Point> {
  var points = List<Point>()
  for row, line in picture.lines() {
    for column, mark in line.bytes {
      if mark == 'o' {
        points.push(Point { x: column * atom_width / 2, y: row * row_height })
      }
    }
  }

  points
}
