// A rectangle of cells. x counts from the left, and y from the top, both from 0.

pub data Spot { x: Int, y: Int }

pub table Direction | dx: Int | dy: Int {
  down              | 0       | 1
  left              | -1      | 0
  right             | 1       | 0
  up                | 0       | -1
}

pub fn Spot.offset(self, dx: Int, dy: Int) -> Spot { Spot { x: @x + dx, y: @y + dy } }

pub fn Spot.toward(self, direction: Direction) -> Spot { @offset(direction.dx, direction.dy) }

// The number of steps between two spots, with no diagonal ones.
pub fn Spot.distance(self, other: Spot) -> Int { (@x - other.x).abs() + (@y - other.y).abs() }

pub spec fn Spot.is_beside(self, other: Spot) -> Bool {
  (@x == other.x and (@y == other.y + 1 or @y == other.y - 1))
    or (@y == other.y and (@x == other.x + 1 or @x == other.x - 1))
}

pub data Grid<T> { width: Size, height: Size, items: List<T> } where items.size == width * height

pub fn Grid.filled<T: Copy>(width: Size, height: Size, item: T) -> Grid<T> {
  claim result.width == width and result.height == height
  claim every spot: Spot {
    if result.has(spot) { identical(result.get(spot), item) }
  }

  Grid { width, height, items: List.filled(width * height, item) }
}

pub fn Grid.has(self, spot: Spot) -> Bool { 0 <= spot.x < @width and 0 <= spot.y < @height }

pub fn Grid.index(self, spot: Spot) -> Int {
  require @has(spot)

  spot.y * @width + spot.x
}

pub fn Grid.at<T: Copy>(self, spot: Spot) -> T { @items[@index(spot)] }

// Returns none for a spot that's off the grid.
pub fn Grid.get<T: Copy>(self, spot: Spot) -> T? {
  if @has(spot) { @at(spot) } else { none }
}

pub fn Grid.set<T: Copy>(edit self, spot: Spot, take item: T) {
  claim @width == old @width and @height == old @height and @has(spot)
  claim every other: Spot {
    identical(@get(other), if other == spot { item } else { (old self).get(other) })
  }

  @items[@index(spot)] = item
}

pub fn Grid.swap<T: Copy>(edit self, a: Spot, b: Spot) {
  claim @width == old @width and @height == old @height and @has(a) and @has(b)
  claim every other: Spot {
    identical(
      @get(other),
      (old self).get(if other == a { b } else if other == b { a } else { other }),
    )
  }

  @items.swap(@index(a), @index(b))
}

// Every spot, in reading order.
pub fn Grid.spots(self) -> List<Spot> {
  List.filled_by(@items.size, i => Spot { x: i % @width, y: i / @width })
}

test "a row doesn't wrap around to the next" {
  var grid = Grid.filled(3, 2, 0)
  grid.set(Spot { x: 0, y: 1 }, 7)
  expect grid.spots().map(spot => grid.at(spot)) == [0, 0, 0, 7, 0, 0]
  expect grid.get(Spot { x: 3, y: 0 }) is none
}
