// Decides which scenes moved. If two scenes swap places, either could be said to have moved, so
// this keeps as many shots in order as it can, and says that the rest did.
import ./comparison { Comparison, Side }

// For each shot, whether it's matched and has kept its place in the story. The pieces of one of
// your shots count only once, and stay or move together.
pub fn shots_in_order(comparison: Comparison, side: Side) -> List<Bool> {
  classed = comparison.mine
  var places = List<Int?>(), listed_shots = List<Int>()
  for piece, class in classed.classes {
    if classed.edition.cuts[piece] == classed.listed.cuts[places.size] { places.push(none) }
    listed_shots.push(places.size - 1)
    if class is :matched(twin) { places[places.size - 1] = twin.there.from }
  }

  kept = longest_rise(places)
  mine = List.filled_by(
    classed.classes.size,
    piece => classed.classes[piece] is :matched(_) and kept[listed_shots[piece]],
  )
  if side == :mine { return mine }
  comparison.theirs.classes.map(class => class is :matched(twin) and mine[twin.there.from])
}

// Picks as many of the numbers as it can, so that none is less than the one picked before it.
fn longest_rise(numbers: [Int?]) -> List<Bool> {
  // ends[n] is the lowest number, with its position, that ends a rise of n + 1 numbers.
  var ends = List<(Int, Int)>()
  var previous = List<Int?>.filled(numbers.size, none)
  for position, entry in numbers {
    number = entry else continue
    length = ends.partition_point(end => end.0 <= number)
    if length > 0 { previous[position] = ends[length - 1].1 }
    if length == ends.size {
      ends.push((number, position))
    } else {
      ends[length] = (number, position)
    }
  }

  var picked = List.filled(numbers.size, false)
  var next = ends.last().map(end => end.1)
  while next is some(position) {
    picked[position] = true
    next = previous[position]
  }

  picked
}
