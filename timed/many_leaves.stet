// Times whole copies of layouts with many leaves or axes, against gathering the same items.
import layouts { Layout, row_major }
import ./racing { is_at_most, seconds }

fn main() -> u8 {
  var order = List.filled_by(26, axis => axis)
  order.swap(24, 25)
  swapped = row_major(List.filled(26, 2)).permuted(order)
  is_fine = [z_order(13), swapped, swapped.grouped(0, 24)].all(layout => keeps_up(layout))
  if is_fine { 0 } else { 1 }
}

fn keeps_up(layout: Layout) -> Bool {
  packed = row_major(layout.shape())
  storage = List.filled_by(layout.size, offset => u8(offset % 251))
  var gathered = List<u8>(), copied = List.filled(layout.size, u8(1)), back = copy copied
  is_quick = is_at_most(4.0, "Copying {layout}", () => {
    gathering = seconds(() => { gathered = layout.gather(storage) })
    there = seconds(() => layout.copy_to(packed, storage, edit copied))
    max(there, seconds(() => packed.copy_to(layout, copied, edit back))) / gathering
  })

  is_quick and copied == gathered and back == storage
}

// A square picture in Z-order, each of whose axes has this many leaves of size 2.
fn z_order(levels: Int) -> Layout {
  var picture = row_major([2, 2])
  for _ in 1..levels { picture = picture.blocked(row_major([2, 2])) }
  picture
}
