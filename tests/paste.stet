// This isn't in a .tests file, since the programs in timed/ use it too.
import layouts { CopyBox, Layout }

// A copy to try: two layouts, and a box that lies inside both.
pub data Paste { source: Layout, destination: Layout, box: CopyBox }
