// Why a call was refused.

// One of the two layouts of a copy.
pub type Side = source | destination

pub type Problem =
  | negative_size(size: Int)
  | negative_offset(offset: Int)
  | too_large
  | wrong_rank(expected: Int, given: Int)
  | out_of_range(index: Int, size: Int)
  | no_such_axis(axis: Int, rank: Int)
  | bad_range(from: Int, to: Int, size: Int)
  | bad_notation(at: Int, expected: Text)
  | different_nesting
  | not_strided
  | not_positive(number: Int)
  | repeated_axis(axis: Int)
  | not_one_to_one
  | tangled
  | not_a_tile
  | does_not_divide(tile: Int, size: Int)
  | different_size(expected: Int, given: Int)
  | different_shape(source: List<Int>, destination: List<Int>)
  | box_outside(side: Side, axis: Int, corner: Int, length: Int, size: Int)
  | unsafe_destination
  | short_storage(side: Side, needed: Int, given: Int)

Problem is Shown {
  fn text(self) -> Text {
    match self {
      :negative_size(size) => "a size can't be negative, and one is {size}"
      :negative_offset(offset) => "the layout would reach offset {offset}, before its storage"
      :too_large => "the layout's size or storage doesn't fit in an Int"
      :wrong_rank(expected, given) => "expected {expected} axes, but got {given}"
      :out_of_range(index, size) => "{index} is out of range for a size of {size}"
      :no_such_axis(axis, rank) => "there's no axis {axis} in a layout of rank {rank}"
      :bad_range(from, to, size) => "{from}..{to} isn't a range within 0..{size}"
      :bad_notation(at, expected) => "expected {expected} at byte {at}"
      :different_nesting => "the shape and the strides aren't nested the same way"
      :not_strided => "no sizes and strides were found that give exactly those offsets"
      :not_positive(number) => "expected a number of at least 1, but got {number}"
      :repeated_axis(axis) => "axis {axis} is listed twice"
      :not_one_to_one => "the layout doesn't use each offset below its size exactly once"
      :tangled => "the layout's axes overlap or cross in storage"
      :not_a_tile => "copies of the layout can't fill storage from 0 without gaps or overlaps"
      :does_not_divide(tile, size) => "a tile that spans {tile} doesn't divide {size}"
      :different_size(expected, given) => "expected a shape of {expected} elements, but got {given}"
      :different_shape(source, destination) =>
        "the source's shape is {source}, but the destination's is {destination}"
      :box_outside(side, axis, corner, length, size) =>
        "the box takes {length} from {corner} on axis {axis}, where the {side.name} has 0..{size}"
      :unsafe_destination => "the destination's axes overlap or cross in storage"
      :short_storage(side, needed, given) =>
        "the {side.name} needs storage for {needed} items, but got {given}"
    }
  }
}
