import layouts { Layout, parse, row_major }
import ./model { Sample }

expect "{row_major([8])}" == "8:1"
expect "{row_major([])}" == "():()"
expect "{row_major([2, 3, 4]).grouped(1, 3)}" == "(2,(3,4)):(12,(4,1))"
expect "{row_major([2, 3]).grouped(0, 2)}" == "((2,3)):((3,1))"
expect "{Layout([2, 3], [-3, 1], 3)}" == "(2,3):(-3,1)+3"
expect parse(" ( 2, 3 ) : ( -3, 1 ) + 3 ") == Layout([2, 3], [-3, 1], 3)
expect parse("(8):(1)") == row_major([8])
expect parse("(2,(3,4),()):(1,(2,6),())").shape() == [2, 12, 1]

test "what's printed reads back the same" (sample: Sample) {
  expect parse("{sample.layout()}") == sample.layout()
}

test "bad text is refused, with its place" {
  expect parse("") fails :bad_notation(0, _)
  expect parse("(2,3)") fails :bad_notation(5, "a colon")
  expect parse("(2,):(1,)") fails :bad_notation(3, _)
  expect parse("(2 3):(3 1)") fails :bad_notation(3, "a comma or a closing bracket")
  expect parse("2:1)") fails :bad_notation(3, "the end")
  expect parse("2:99999999999999999999") fails :bad_notation(2, _)
  expect parse("(2,(3,4)):((1,2),6)") fails :different_nesting
  expect parse("-2:1") fails :negative_size(-2)
  expect parse("2:-1") fails :negative_offset(-1)
}

test "nesting has no limit on its depth" {
  deep = "(".repeat(100_000) + "2" + ")".repeat(100_000)
  layout = parse("{deep}:{deep}")
  expect layout.at([1]) == 2
  expect "{layout}" == "{deep}:{deep}"
}
