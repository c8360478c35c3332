// Times the three copies in a column-major and a mirrored picture, against a row-major one.
import layouts { CopyBox, Layout, parse }
import /tests/paste { Paste }
import ./racing { Copying, is_at_most, time_of }

fn main() -> u8 {
  plain = parse("(4320,7680):(7680,1)")
  storage = List.filled_by(plain.size, offset => offset)
  var into = List.filled(plain.size, -1), failures = 0
  for picture in [parse("(4320,7680):(1,4320)"), parse("(4320,7680):(7680,-1)+7679")] {
    for way in Copying.all {
      is_quick = is_at_most(2.0, "The copy {way} in {picture}", () => {
        time_of(way, nudge(picture), storage, edit into)
          / time_of(way, nudge(plain), storage, edit into)
      })

      if not is_quick { failures += 1 }
    }
  }

  if failures == 0 { 0 } else { 1 }
}

// Moves a picture by one pixel, down and to the right.
fn nudge(picture: Layout) -> Paste {
  box = CopyBox { from: [0, 0], to: [1, 1], shape: [4319, 7679] }
  Paste { source: picture, destination: picture, box }
}
