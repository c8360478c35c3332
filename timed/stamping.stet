// Times small copies within a large picture. They'd take minutes if each duplicated the storage.
import layouts { CopyBox, row_major }
import ./racing { seconds }

fn main() -> u8 {
  picture = row_major([4320, 7680])
  var pixels = List.filled_by(picture.storage_size, shade)

  // The second box overlaps its new place.
  for corner in [100, 1] {
    box = CopyBox { from: [0, 0], to: [corner, corner], shape: [20, 80] }
    took = seconds(() => {
      for _ in 0..10_000 { picture.copy_box_within(box, edit pixels) }
    })

    Console.print("10,000 copies to {box.to} took {took.to_fixed(3)} s")
    if took > 1.0 { return 1 }
  }

  // The stamp ends with the patch's last pixel. Shifting it again and again spreads its first.
  is_right = pixels[picture.at([119, 179])] == shade(picture.at([19, 79]))
    and pixels[picture.at([20, 20])] == shade(0)
  if is_right { 0 } else { 1 }
}

fn shade(offset: Int) -> u8 { u8(offset % 251) }
