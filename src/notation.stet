// Layouts as text: a shape, a colon, strides that are nested the same way, and the start if it
// isn't 0, as in "(2,(3,4)):(-12,(1,3))+12".
part of layouts

const number_bytes = ascii_set("-0123456789")

// One side of the colon.
type Numbers { marks: List<Mark> = [], values: List<Int> = [] }
  claim nesting.leaves_in(@marks) == @values.size

Layout is Shown {
  fn text(self) -> Text {
    // A lone nested axis keeps the outer brackets, or it would read back as its members.
    marks = if @outlines is [only] and only.marks == [:leaf] {
      only.marks
    } else {
      nesting.bracketed(@outlines).marks
    }

    sizes = Numbers { marks, values: @leaves.map(leaf => Int(leaf.size)) }
    strides = Numbers { marks, values: @leaves.map(leaf => leaf.stride) }
    "{sizes.written()}:{strides.written()}{if @start == 0 { "" } else { "+{@start}" }}"
  }
}

// Reads a layout as it's printed. Spaces are allowed between the parts.
pub fn parse(text: Str) -> Layout fails Problem {
  var input = scan.new(text)
  sizes = read_numbers(edit input)
  if not input.eat_token(":") { fail :bad_notation(input.offset(), "a colon") }
  strides = read_numbers(edit input)
  start = if input.eat_token("+") { read_number(edit input) } else { 0 }
  if input.skip_to_token() is not none { fail :bad_notation(input.offset(), "the end") }
  if strides.marks != sizes.marks { fail :different_nesting }

  checked(start, paired(sizes.values, strides.values), Outline.of(sizes.marks).members())
}

fn Numbers.written(self) -> Text {
  var out = "", next = 0
  for at, mark in @marks {
    invariant next == nesting.leaves_in(@marks[..at])

    if at > 0 and @marks[at - 1] != :open and mark != :close { out.push(',') }
    match mark {
      :open => out.push('(')
      :close => out.push(')')
      :leaf => {
        out.add_int(@values[next])
        next += 1
      }
    }
  }

  out
}

fn read_numbers(edit input: scan.Scanner) -> Numbers fails Problem {
  claim if succeeds { nesting.is_one_axis(result.marks) }

  var numbers = Numbers {}, depth = 0
  loop {
    invariant nesting.is_unbroken(numbers.marks) and depth == nesting.depth_after(numbers.marks)
    invariant numbers.marks.size == 0 or depth > 0
    decreases input.remaining()

    if input.eat_token("(") {
      numbers.marks.push(:open)
      depth += 1
      if input.skip_to_token() != ')' { continue }
    } else {
      numbers.marks.push(:leaf)
      numbers.values.push(read_number(edit input))
    }

    while depth > 0 and input.eat_token(")") {
      invariant nesting.is_unbroken(numbers.marks) and depth == nesting.depth_after(numbers.marks)

      numbers.marks.push(:close)
      depth -= 1
    }

    if depth == 0 { return numbers }
    if not input.eat_token(",") {
      fail :bad_notation(input.offset(), "a comma or a closing bracket")
    }
  }
}

fn read_number(edit input: scan.Scanner) -> Int fails Problem {
  claim input.remaining() <= old input.remaining()

  _ = input.skip_to_token()
  at = input.offset()
  input.eat_while(number_bytes).to_int() else fail :bad_notation(at, "a number that fits in an Int")
}
