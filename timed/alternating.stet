// README.md's way to alternate two frames in one list. It'd take seconds if it duplicated a frame.
import layouts { CopyBox, row_major }
import ./racing { is_at_most, seconds }

fn main() -> u8 {
  screen = row_major([2160, 3840])
  box = CopyBox { from: [0, 0], to: [0, 1], shape: [20, 80] }
  var frames = List.filled_by(2, frame => List.filled(screen.storage_size, frame))
  is_quick = is_at_most(3.0, "Alternating two frames", () => {
    fixed = seconds(() => {
      for _ in 0..100 { screen.copy_box_to(screen, box, frames[0], edit frames[1]) }
    })

    frames[0][0] = 7
    alternating = seconds(() => {
      for i in 0..100 {
        frames.edit_two(i % 2, 1 - i % 2, (shown, next) => {
          screen.copy_box_to(screen, box, shown, edit next)
        })
      }
    })

    alternating / fixed
  })

  // Each copy took the 7 a step to the right, and into the other frame.
  if is_quick and frames[1][79] == 7 and frames[0][80] == 7 { 0 } else { 1 }
}
