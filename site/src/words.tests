// The star is where the word is found to end, from the bar.
test "an offset in the middle of a word goes on to its end" {
  for wanted in [
    "soon|er* today", "caf|é*.", "e|\u{301}*", "A-1|7*,", "we|’re* in", "we’|re* in", "e-|mail*",
    "$|4.50*.", "sig|.png*", "soon|* er", "soon|*. More", "soon|*’ ", "Bye.|*PS", "Ann,|*hi",
    "so |*on", "---|*x", "[N]|*er", "|*soon", "soon|*", "-|*x",
  ] {
    (head, some(tail)) = wanted.replace("*", "").cut('|') else panic("it has a bar")
    cut = word_end(head + tail, head.size) - head.size
    expect "{head}|{tail[..cut]}*{tail[cut..]}" == wanted
  }
}
