// How a layout's leaves are grouped into axes. It's kept as the brackets that would be written,
// and not as a tree, so that nothing recurses and no depth is too great.

pub type Mark = open | close | leaf

// The marks of one axis: a single leaf, or a pair of brackets around any number of axes.
pub type Outline { pub readonly marks: List<Mark> = [:leaf], pub readonly leaf_count: Size = 1 }
  claim is_one_axis(@marks) and @leaf_count == leaves_in(@marks)

// How many brackets are still open after these marks. This mustn't call `depth_change`. A user's
// release would have to assume that the call returns, and then couldn't meet `must not panic`.
pub spec fn depth_after(marks: [Mark]) -> Int {
  marks.sum(mark => if mark == :open { 1 } else if mark == :close { -1 } else { 0 })
}

pub spec fn leaves_in(marks: [Mark]) -> Int { marks.count(mark => mark == :leaf) }

// Whether a bracket is open between each mark and the next, so that no axis ends early.
pub spec fn is_unbroken(marks: [Mark]) -> Bool {
  every end in 1..marks.size { depth_after(marks[..end]) > 0 }
}

pub spec fn is_one_axis(marks: [Mark]) -> Bool {
  marks.size > 0 and is_unbroken(marks) and depth_after(marks) == 0
}

// How many leaves these axes have between them.
pub spec fn leaf_total(axes: [Outline]) -> Int { axes.sum(axis => axis.leaf_count) }

// The outlines of a layout whose axes are all single leaves.
pub fn unnested(rank: Size) -> List<Outline> {
  claim result.size == rank and leaf_total(result) == rank
  claim every axis in result { axis.leaf_count == 1 }

  List.filled(rank, Outline {})
}

// Makes one axis of several. A lone axis needs no brackets.
pub fn group(axes: [Outline]) -> Outline {
  claim result.leaf_count == leaf_total(axes)
  claim if axes.size == 1 { result == axes[0] }

  if axes is [only] { only } else { bracketed(axes) }
}

pub fn bracketed(axes: [Outline]) -> Outline {
  claim result.leaf_count == leaf_total(axes)

  var marks: List<Mark> = [:open]
  for at, axis in axes {
    invariant is_unbroken(marks) and depth_after(marks) == 1
    invariant leaves_in(marks) == leaf_total(axes[..at])

    proof stays_unbroken(marks, axis.marks)
    marks.extend(axis.marks)
  }

  proof stays_unbroken(marks, [:close])
  marks.push(:close)
  Outline.of(marks)
}

// Replaces each leaf with a group of as many leaves as its entry in `counts` says.
pub fn refined(axes: [Outline], counts: [Size]) -> List<Outline> {
  proved require counts.size == leaf_total(axes)
  claim result.size == axes.size
  claim every end in 0..=axes.size {
    leaf_total(result[..end]) == counts[..leaf_total(axes[..end])].sum()
  }

  var outlines = List<Outline>(), first = 0
  for at, axis in axes {
    invariant outlines.size == at and first == leaf_total(axes[..at])
    invariant every end in 0..=at {
      leaf_total(outlines[..end]) == counts[..leaf_total(axes[..end])].sum()
    }

    outlines.push(axis.refined(counts[first..first + axis.leaf_count]))
    first += axis.leaf_count
  }

  outlines
}

fn Outline.refined(self, counts: [Size]) -> Outline {
  proved require counts.size == @leaf_count
  claim result.leaf_count == counts.sum()

  var marks = List<Mark>(), next = 0
  for at, mark in @marks {
    invariant next == leaves_in(@marks[..at]) and leaves_in(marks) == counts[..next].sum()
    invariant is_unbroken(marks) and depth_after(marks) == depth_after(@marks[..at])
    invariant (marks.size == 0) == (at == 0)

    if mark == :leaf {
      pieces = group(unnested(counts[next]))
      proof stays_unbroken(marks, pieces.marks)
      marks.extend(pieces.marks)
      next += 1
    } else {
      proof stays_unbroken(marks, [mark])
      marks.push(mark)
    }
  }

  Outline.of(marks)
}

// The axes inside this one's brackets, or just itself if it's a leaf.
pub fn Outline.members(self) -> List<Outline> {
  claim leaf_total(result) == @leaf_count

  if @marks.size == 1 { return [self] }

  var members = List<Outline>(), first = 1, depth = 0
  for at in 1..@marks.size - 1 {
    invariant 1 <= first <= at and depth_after(@marks[..first]) == 1
    invariant depth == depth_after(@marks[first..at]) and (first == at or depth > 0)

    // No member has ended since `first`.
    invariant is_unbroken(@marks[first..at])
    invariant leaf_total(members) == leaves_in(@marks[..first])

    prove depth_after(@marks[..at + 1]) > 0
    depth += @marks[at].depth_change()
    if depth == 0 {
      members.push(Outline.of(@marks[first..at + 1]))
      first = at + 1
    }
  }

  members
}

pub fn Outline.of(marks: [Mark]) -> Outline {
  proved require is_one_axis(marks)
  claim result.marks == marks

  Outline { marks, leaf_count: marks.count(mark => mark == :leaf) }
}

table Mark.depth_change(self) -> Int {
  :open  => 1
  :close => -1
  :leaf  => 0
}

// Marks that are added inside a bracket, or at the very start, don't end the axis early.
pub proof fn stays_unbroken(begun: [Mark], more: [Mark]) {
  require is_unbroken(begun), is_unbroken(more), begun.size == 0 or depth_after(begun) > 0
  claim is_unbroken(begun + more)
}
