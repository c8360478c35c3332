// Copying a layout's elements into packed storage.
part of layouts

// `size` elements that are next to each other, from `offset` in the layout's storage and from
// `index` in a packed copy.
pub data Run { offset: Int, index: Int, size: Int }

// The runs of a layout, in the order of their indexes. Each is worked out when it's asked for.
//
// If the fastest merged leaf has a stride of 1, its elements make a row, and otherwise each element
// is a row by itself. The other leaves are the wheels of an odometer that goes from row to row.
pub type Runs {
  wheels: List<Wheel>,
  row_size: Int,
  // Where the next row begins.
  offset: Int,
  index: Int,
  end: Int,
} where row_size >= 1

type Wheel { leaf: Leaf, turns: Int = 0 }

// The longest runs of elements that follow one another both by index and in storage.
pub fn Layout.runs(self) -> Runs {
  var leaves = flat.merged(@leaves), row_size = 1
  if leaves.last() is some(fastest) and fastest.stride == 1 {
    row_size = fastest.size
    _ = leaves.pop()
  }

  wheels = leaves.map(leaf => Wheel { leaf })
  Runs { wheels, row_size, offset: @start, index: 0, end: @size }
}

pub Runs is Iterator {
  fn next(edit self) -> Run? {
    claim @end == old @end and (result is none or old @index < @index and old @index < @end)

    if @index >= @end { return none }

    var run = Run { offset: @offset, index: @index, size: 0 }
    loop {
      decreases @end - @index

      run.size += @row_size
      @advance()

      // Rows that don't merge can still touch, as the middle two of 0, 2, 3, 5 do.
      if @index >= @end or @offset != run.offset + run.size { return run }
    }
  }
}

fn Runs.advance(edit self) {
  claim @index > old @index and @end == old @end

  @index += @row_size
  for edit wheel in reverse @wheels {
    if wheel.turns + 1 < wheel.leaf.size {
      wheel.turns += 1
      @offset += wheel.leaf.stride
      return
    }

    @offset -= wheel.turns * wheel.leaf.stride
    wheel.turns = 0
  }
}

// Copies the elements out of `storage`, in the order of their indexes.
pub fn Layout.gather<T: Copy>(self, storage: [T]) -> List<T> fails Problem {
  if storage.size < @storage_size { fail :out_of_range(@storage_size - 1, storage.size) }

  var items = List<T>()
  items.reserve(@size)
  for run in @runs() {
    if run.size == 1 {
      items.push(storage[run.offset])
    } else {
      items.extend(storage[run.offset..run.offset + run.size])
    }
  }

  items
}
