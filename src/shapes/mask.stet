// Some of the places in a shape's box, with a byte for each so that any can be looked up at once.
import ./geometry { Point, Spot }
import ./shape { Shape }

pub type Mask { pub readonly width: Int, pub readonly height: Int, places: List<Bool> }

pub spec fn Mask.holds(self, spot: Spot) -> Bool {
  opaque

  claim if result { 0 <= spot.x < @width and 0 <= spot.y < @height }

  0 <= spot.x < @width and 0 <= spot.y < @height and @places.get(spot.y * @width + spot.x) == true
}

pub fn Mask.empty(shape: Shape) -> Mask {
  claim every spot: Spot { not result.holds(spot) }

  Mask {
    width: shape.width,
    height: shape.height,
    places: List.filled(shape.width * shape.height, false),
  }
}

pub fn Mask.of(shape: Shape) -> Mask {
  claim every spot: Spot { result.holds(spot) == shape.holds(spot) }

  var mask = Mask.empty(shape)
  for square in shape.squares { mask.add(square) }

  mask
}

pub inline fn Mask.has(self, place: Point) -> Bool {
  claim result == @holds(place.spot())

  0 <= place.x < @width and 0 <= place.y < @height and @places[place.y * @width + place.x]
}

pub inline fn Mask.add(edit self, place: Point) {
  require 0 <= place.x < @width, 0 <= place.y < @height
  claim every spot: Spot {
    @holds(spot) == ((old self).holds(spot) or spot == place.spot())
  }

  @places[place.y * @width + place.x] = true
}
