fn message(problem: Problem) -> Text { "{problem}" }

// A message with two numbers has each in its own place.
test message {
  :wrong_rank(2, 3)           => "expected 2 axes, but got 3"
  :out_of_range(7, 4)         => "7 is out of range for a size of 4"
  :no_such_axis(3, 2)         => "there's no axis 3 in a layout of rank 2"
  :bad_range(1, 9, 4)         => "1..9 isn't a range within 0..4"
  :does_not_divide(4, 6)      => "a tile that spans 4 doesn't divide 6"
  :different_size(24, 25)     => "expected a shape of 24 elements, but got 25"
  :bad_notation(5, "a colon") => "expected a colon at byte 5"
}

expect message(:box_outside(:source, 1, 2, 3, 4))
  == "the box takes 3 from 2 on axis 1, where the source has 0..4"

expect message(:different_shape([2, 3], [3, 2]))
  == "the source's shape is [2, 3], but the destination's is [3, 2]"

expect message(:short_storage(:destination, 6, 5))
  == "the destination needs storage for 6 items, but got 5"
