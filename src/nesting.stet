// How a layout's leaves are grouped into axes. It's kept as the brackets that would be written,
// and not as a tree, so that nothing recurses and no depth is too great.

pub type Mark = open | close | leaf

// The marks of one axis: a single leaf, or a pair of brackets around any number of axes.
pub data Outline { marks: List<Mark> = [:leaf], leaf_count: Size = 1 }

// The outlines of a layout whose axes are all single leaves.
pub fn unnested(rank: Size) -> List<Outline> { List.filled(rank, Outline {}) }

// Makes one axis of several. A lone axis needs no brackets.
pub fn group(axes: [Outline]) -> Outline {
  if axes is [only] { only } else { bracketed(axes) }
}

pub fn bracketed(axes: [Outline]) -> Outline {
  var marks: List<Mark> = [:open]
  for axis in axes { marks.extend(axis.marks) }
  marks.push(:close)
  Outline { marks, leaf_count: axes.sum(axis => axis.leaf_count) }
}

// Replaces each leaf with a group of as many leaves as its entry in `counts` says.
pub fn refined(axes: [Outline], counts: [Size]) -> List<Outline> {
  var outlines = List<Outline>(), next = 0
  for axis in axes {
    var marks = List<Mark>()
    for mark in axis.marks {
      if mark == :leaf {
        marks.extend(group(unnested(counts[next])).marks)
        next += 1
      } else {
        marks.push(mark)
      }
    }

    outlines.push(Outline.of(marks))
  }

  outlines
}

// The axes inside this one's brackets, or just itself if it's a leaf.
pub fn Outline.members(self) -> List<Outline> {
  if @marks.size == 1 { return [self] }

  var members = List<Outline>(), first = 1, depth = 0
  for at in 1..@marks.size - 1 {
    depth += @marks[at].depth_change()
    if depth == 0 {
      members.push(Outline.of(@marks[first..at + 1]))
      first = at + 1
    }
  }

  members
}

pub fn Outline.of(marks: [Mark]) -> Outline {
  Outline { marks, leaf_count: marks.count(mark => mark == :leaf) }
}

pub table Mark.depth_change(self) -> Int {
  :open  => 1
  :close => -1
  :leaf  => 0
}
