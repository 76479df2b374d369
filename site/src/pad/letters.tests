test dividers {
  "---\n"              => [3]
  "a\n-----\nb\n---\n" => [7, 13]
  "--\n- --\n"         => []
  "--- \n ---\na---\n" => []
  "———\n___\n"         => []
}

expect [0, 3, 4, 8, 9].map(offset => letter_at([3, 8], offset)) == [0, 0, 1, 1, 2]
