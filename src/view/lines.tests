type Width = Int where 30 <= it <= 80

test "phrases with numbers of any length are packed whole, in order and within the width" (
  numbers: List<Size>,
  columns: Width,
) {
  phrases: List<Line> = numbers.map(number => [Run { text: "Steps {number}" }])
  gap = Run { text: "  " }
  lines = packed(phrases, gap, columns)
  expect lines.all(line => 0 < tui.row_width(line) <= columns)
  expect lines.flat_map(line => line.filter(run => run != gap)) == phrases.map(phrase => phrase[0])
}

test "a phrase can end in the last column" {
  phrases: List<Line> = [[Run { text: "↑↓ step" }], [Run { text: "q quit" }]]
  expect packed(phrases, Run { text: " " }, 14).size == 1
  expect packed(phrases, Run { text: " " }, 13).size == 2
}
