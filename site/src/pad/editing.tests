test "blanks that touch keep their own text, even when it's alike" {
  expect after("two aa⇥aaa⌫⇥a") == "aaaa/aaa"
  expect after("two ⌫⇥⌫⇤x⇥y") == "xy/x"
}

test "any copy can be edited later" {
  expect after("hi Ann⇥⇥←a") == "Hi Anna, [Day]. Bye Anna!"
  expect after("hi ⇥⇥←←←Bo") == "Hi Bo, [Day]. Bye Bo!"
}

test "Escape or a new line steps out of a blank, and Enter skips one that's unfilled" {
  expect after("hi Ann⎋ Lee⇥now") == "Hi Ann Lee, now. Bye Ann!"
  expect after("hi Ann\nx") == "Hi Ann\nx, [Day]. Bye Ann!"
  expect after("hi \nnow") == "Hi [Name], now. Bye [Name]!"
}

test "Enter at a blank's start steps out too, but within it, it goes to every copy" {
  expect after("hi Al←←\nx") == "Hi \nxAl, [Day]. Bye Al!"
  expect after("hi Al←\nx") == "Hi A\nxl, [Day]. Bye A\nxl!"
}

table Replacement | text: Str {
  erasing         | ""
  typing          | "x"
  picking         | "Thank you"
}

test "a selection over any edge leaves no part of a label, and names each copy that it unlinks" (
  bits: Bits,
  replacement: Replacement,
) {
  // Each character, with the position of the bit that it's from.
  var cells = List<(Int, Text)>()
  for at, bit in bits { cells.append(bit.text.char_list().map(c => (at, "{c}"))) }

  for to in 1..=cells.size {
    for from in 0..to {
      (first, last) = (cells[from].0, cells[to - 1].0)
      if first == last { continue }
      [head, tail] = [cells[..from], cells[to..]].map(
        kept => kept
          .filter(((at, _)) => bits[at] != :unfilled or (at != first and at != last))
          .map(cell => cell.1)
          .join("")
      ) else panic("there are two sides")

      var named = List<Text>()
      for (at, _) in cells[..from] + cells[to..] {
        is_linked = bits[at] is :name | :day and bits.count(bit => bit == bits[at]) > 1
        if is_linked and (at == first or at == last) { named.push_unique(bits[at].name) }
      }

      var pad = pad_between(bits, [])
      text = spelled(bits)
      pad.select(Span { from: text.first_chars(from).size, to: text.first_chars(to).size })
      unlinked = if replacement == :picking {
        pad.insert(passage_for("ty")).0
      } else {
        pad.apply(Change { span: pad.selection, typed: replacement.text })
      }

      pad.press("!")
      gap = if replacement == :picking and head != "" and not head.ends_with(" ") {
        " "
      } else {
        ""
      }

      expect pad.document.text() == "{head}{gap}{replacement.text}!{tail}"
      expect unlinked == named
    }
  }
}
