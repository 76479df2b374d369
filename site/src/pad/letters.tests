test dividers {
  "---\n"              => [3]
  "a\n-----\nb\n---\n" => [7, 13]
  "--\n- --\n"         => []
  "--- \n ---\na---\n" => [4, 9]
  "———\n___\n"         => []
}

expect [0, 3, 4, 8, 9].map(offset => letter_at([3, 8], offset)) == [0, 0, 1, 1, 2]

table Bit | text: Str {
  hyphen  | "-"
  hyphens | "---"
  space   | " "
  tab     | "\t"
  letter  | "x"
}

type Line = List<Bit> where it.size <= 5

test "a line divides just when all that can be seen of it is three or more hyphens" (
  lines: List<Line>,
) {
  var text = "", wanted = List<Int>()
  for bits in lines {
    line = bits.map(bit => bit.text).join("")
    text.add(line)
    if line.trim().size >= 3 and line.trim().replace("-", "") == "" { wanted.push(text.size) }
    text.add("\n")
  }

  expect dividers(text) == wanted
}
