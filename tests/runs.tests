import layouts { Layout, Run, parse, row_major }
import ./model { Sample, counting, listed }

fn runs(text: Str) -> List<(Int, Int)> { parse(text).runs().map(run => (run.offset, run.size)) }

test runs {
  "(2,3):(3,1)+4"   => [(4, 6)]
  "(2,3):(5,1)"     => [(0, 3), (5, 3)]
  "(2,2):(0,1)"     => [(0, 2), (0, 2)]
  "3:-1+2"          => [(2, 1), (1, 1), (0, 1)]
  "(2,2):(3,2)"     => [(0, 1), (2, 2), (5, 1)]
  "(2,2,2):(6,4,1)" => [(0, 2), (4, 4), (10, 2)]
  "():()+7"         => [(7, 1)]
  "(2,0):(1,1)"     => []
}

test "runs have every element once, and none could be longer" (sample: Sample) {
  for layout in [sample.layout(), sample.shuffled()] {
    var wanted = List<Run>()
    for index, offset in listed(layout) {
      if edit wanted.last() is some(run) and run.offset + run.size == offset {
        run.size += 1
      } else {
        wanted.push(Run { offset, index, size: 1 })
      }
    }

    expect layout.runs().list() == wanted
    expect layout.gather(counting(layout.storage_size)) == listed(layout)
  }
}

test "any kind of item can be gathered, from storage that's large enough" {
  words: List<Text> = ["a", "b", "c", "d"]
  expect row_major([2, 2]).transposed().gather(words) == ["a", "c", "b", "d"]
  expect row_major([5]).gather(words) fails :out_of_range(4, 4)
}

test "the runs of a huge layout come at once" {
  most = Int.max_value()
  expect row_major([most]).runs().list() == [Run { offset: 0, index: 0, size: most }]
  expect Layout([2], [most - 1]).runs().count() == 2

  half = row_major([1 << 31, 1 << 31]).slice(1, 0, 1 << 30)
  expect half.runs().get(1) == Run { offset: 1 << 31, index: 1 << 30, size: 1 << 30 }
}
