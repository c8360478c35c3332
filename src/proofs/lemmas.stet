// Facts about `elements` and `travel` that the proofs share. Nothing here is compiled.
import ../flat { Count, Leaf, agree, elements, same_sizes, travel }

// An index into two lists of leaves is an index into each.
pub proof fn travel_of_joined(slow: [Leaf], fast: [Leaf], index: Int) {
  require index >= 0, elements(fast) > 0
  claim travel(slow + fast, index) == travel(slow, index / elements(fast)) + travel(fast, index)

  if fast.last() is some(last) {
    rest = fast[..fast.size - 1]
    travel_of_joined(slow, rest, index / last.size)
    divide_twice(index, last.size, elements(rest))
  }
}

// The same, for an index that's made from one into each list.
pub proof fn travel_of_pair(slow: [Leaf], fast: [Leaf], i: Int, j: Int) {
  require 0 <= i < elements(slow), 0 <= j < elements(fast)
  claim 0 <= i * elements(fast) + j < elements(slow + fast)
  claim travel(slow + fast, i * elements(fast) + j) == travel(slow, i) + travel(fast, j)

  elements_of_joined(slow, fast)
  travel_of_joined(slow, fast, i * elements(fast) + j)
  travel_wraps(fast, i, j)
}

// An index that goes past the last element starts again at the first.
pub proof fn travel_wraps(leaves: [Leaf], laps: Int, index: Int) {
  require laps >= 0, index >= 0
  claim travel(leaves, laps * elements(leaves) + index) == travel(leaves, index)

  if leaves.last() is some(last) and last.size > 0 {
    rest = leaves[..leaves.size - 1]
    travel_wraps(rest, laps, index / last.size)
  }
}

// Counting back from the last element goes as far as counting on from the first, the other way.
pub proof fn travel_is_symmetric(leaves: [Leaf], index: Int) {
  require 0 <= index < elements(leaves)

  spec end = elements(leaves) - 1

  claim travel(leaves, index) + travel(leaves, end - index) == travel(leaves, end)

  if leaves.last() is some(last) {
    rest = leaves[..leaves.size - 1]
    counts_down(elements(rest), last.size, index)
    counts_down(elements(rest), last.size, 0)
    travel_is_symmetric(rest, index / last.size)
  }
}

pub proof fn elements_of_joined(slow: [Leaf], fast: [Leaf]) {
  claim elements(slow + fast) == elements(slow) * elements(fast)

  if fast.size > 0 { elements_of_joined(slow, fast[..fast.size - 1]) }
}

pub proof fn elements_of_slices(leaves: [Leaf], at: Int) {
  require 0 <= at <= leaves.size
  claim elements(leaves) == elements(leaves[..at]) * elements(leaves[at..])
}

// Lists of leaves can be replaced piece by piece.
pub proof fn joined_agree(slow: [Leaf], fast: [Leaf], new_slow: [Leaf], new_fast: [Leaf]) {
  require agree(new_slow, slow), agree(new_fast, fast)
  claim agree(new_slow + new_fast, slow + fast)

  elements_of_joined(slow, fast)
  if elements(slow) > 0 and elements(fast) > 0 {
    prove every index: Count {
      travel(new_slow + new_fast, index) == travel(slow + fast, index)
    } by {
      travel_of_joined(slow, fast, index)
    }
  }
}

// Two leaves are as good as one, if the slow one steps to where the fast one would go next.
pub proof fn pair_agrees(slow: Leaf, fast: Leaf, whole: Leaf) {
  require whole.size == slow.size * fast.size, whole.stride == fast.stride
  require slow.stride == fast.size * fast.stride
  claim agree([whole], [slow, fast])

  if whole.size > 0 {
    prove every index: Count { travel([whole], index) == travel([slow, fast], index) } by {
      divide_twice(index, fast.size, slow.size)
    }
  }
}

// Leaves stay packed when a slower one steps over all of them.
pub proof fn packs_one_more(slow: Leaf, fast: [Leaf], total: Count) {
  require slow.stride >= 0, total == slow.stride * max(slow.size, 1)
  require elements(fast) == 0 or agree([Leaf { size: slow.stride, stride: 1 }], fast)
  claim elements([slow] + fast) == 0 or agree([Leaf { size: total, stride: 1 }], [slow] + fast)

  elements_of_joined([slow], fast)
  if slow.size > 0 and elements(fast) > 0 {
    row = Leaf { size: slow.stride, stride: 1 }
    joined_agree([slow], fast, [slow], [row])
    pair_agrees(slow, row, Leaf { size: total, stride: 1 })
  }
}

// Scaling and adding the strides scales and adds the offsets.
pub proof fn travel_is_linear(sum: [Leaf], x: Int, a: [Leaf], y: Int, b: [Leaf]) {
  require same_sizes(a, sum), same_sizes(b, sum)
  require every at in 0..sum.size {
    sum[at].size == 1 or sum[at].stride == x * a[at].stride + y * b[at].stride
  }

  claim every index: Count {
    travel(sum, index) == x * travel(a, index) + y * travel(b, index)
  }

  if sum.size > 0 {
    last = sum.size - 1
    travel_is_linear(sum[..last], x, a[..last], y, b[..last])
  }
}

pub proof fn same_sizes_same_elements(a: [Leaf], b: [Leaf]) {
  require same_sizes(a, b)
  claim elements(a) == elements(b)

  if a.size > 0 { same_sizes_same_elements(a[..a.size - 1], b[..b.size - 1]) }
}

pub proof fn divide_twice(n: Int, a: Int, b: Int) {
  require n >= 0, a > 0, b > 0
  claim n / a / b == n / (a * b)
  claim n % (a * b) == n / a % b * a + n % a
}

// A number that's made from a last digit and the others comes apart into just those.
pub proof fn takes_apart(others: Int, radix: Int, digit: Int) {
  require others >= 0, 0 <= digit < radix
  claim (others * radix + digit) / radix == others and (others * radix + digit) % radix == digit
}

// Counting down from the largest number counts down its last digit, and the others too.
pub proof fn counts_down(others: Int, radix: Int, n: Int) {
  require radix > 0, 0 <= n < others * radix
  claim n / radix < others
  claim (others * radix - 1 - n) / radix == others - 1 - n / radix
  claim (others * radix - 1 - n) % radix == radix - 1 - n % radix
}
