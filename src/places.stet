// Where a part is in a character.

pub type Pair = horizontal | vertical | enclosure

// What the signs say about one pair.
pub type Side =
  | undecided  // No sign has spoken yet, so one further down may.
  | first
  | middle
  | second
  | unknown

// In the order that they're shown, and that a pick moves through them.
pub table Place | pair: Pair  | side: Side {
  left          | :horizontal | :first
  right         | :horizontal | :second
  top           | :vertical   | :first
  bottom        | :vertical   | :second
  outside       | :enclosure  | :first
  inside        | :enclosure  | :second
}

// Whether a part has to be known to be in a place, or may be there because its pair is unknown.
pub type Fit = certain | possible

// By default it's that of a character in itself.
pub data Placement {
  horizontal: Side = :undecided,
  vertical: Side = :undecided,
  enclosure: Side = :undecided,
}

pub const anywhere = Placement { horizontal: :unknown, vertical: :unknown, enclosure: :unknown }

pub fn Placement.side(self, pair: Pair) -> Side {
  match pair {
    :horizontal => @horizontal
    :vertical => @vertical
    :enclosure => @enclosure
  }
}

// Goes one step down, to something that has the placement `inner` in what has this one.
pub fn Placement.then(self, inner: Placement) -> Placement {
  // For each pair, the first sign on the way decides.
  claim every pair: Pair {
    result.side(pair) == if @side(pair) is :undecided { inner.side(pair) } else { @side(pair) }
  }

  Placement {
    horizontal: @horizontal.then(inner.horizontal),
    vertical: @vertical.then(inner.vertical),
    enclosure: @enclosure.then(inner.enclosure),
  }
}

fn Side.then(self, inner: Side) -> Side {
  if self is :undecided { inner } else { self }
}

pub fn Placement.known_places(self) -> List<Place> {
  Place.all.filter(place => @side(place.pair) == place.side)
}
