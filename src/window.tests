test "a row takes in every span whose rows follow one another" {
  fast = [Leaf { size: 3, stride: 4 }, Leaf { size: 2, stride: 2 }, Leaf { size: 2, stride: 1 }]
  expect whole(0, fast).row_size == 12
  expect whole(0, [Leaf { size: 5, stride: 13 }] + fast).row_size == 12
}
