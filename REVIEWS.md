# Reviews

## 2027-01-08, of c7276fb

I read the code, and drove the built page in Chromium with real key and mouse events. I tried capitals, abbreviations inside words, choices, dividing lines, dates in UTC+14 and UTC-11, input methods, dragging text, two tabs, reloading, deleting and restoring, bad imports, and storage that's full or cut short. I tried suggestions on some 20 sets of short drafts, on 1,000 letters, and on pasted tables and logs of about 9,000 words, and no search took over 6 seconds. About 90 runs of 50 random edits gave no panic and no unequal copies in the active blank, and Undo or a reload always gave the right text. I saw no proved rule broken. No real phone or other browser was tried.

### Bugs, worst first

**1. An emptied blank outlives its erased passage, and puts stray text in the letter.**

- Input, with the starters: in a new draft, type `Hello.`, Enter twice, `mtg` and Space. It's the wrong snippet, so press Backspace, which empties [Name]. Press Ctrl+End, and then Backspace until just "Hello." and the two line breaks are left. Type `inv`, Space and `Ann`.
- Right: the third line is "Dear Ann,". The whole of `mtg` was erased, so none of its blanks is left, and README.md says that a blank with no copy left is never joined. That's what happens without the first Backspace.
- Seen: the third line is **"AnnAnnDear Ann,"**.
- If she types `Bye.` in place of `inv`, Copy warns of "1 blank still to fill". After a reload, typing `Hi` then gives "HiHiBye.". All that shows of the two copies is a thin mark, and neither Backspace nor Delete at it removes them.
- Selecting the passage and erasing it does the same, if it ends in the emptied blank, as `Thanks, {Name}` does.

**2. A Restore that's refused loses the snippet for good.**

- Input: save `aa` as `one`, and `bb` as `two {>aa}`. Delete `bb` and then `aa`, which is the only order that's allowed. While both notices show, press Restore for `bb`, and then for `aa`.
- Right: she can get both back. She asked in time, and once `aa` is back, nothing stands in the way of `bb`.
- Seen: the first press says "There’s no snippet “aa” to include.", and its Restore button goes. `aa` comes back, and **`bb` can't be had again**.

**3. A repeated form isn't proposed, though twelve of its words are unchanged.**

- Input: three drafts like this one. The others have Bob Ray, B-2, Tuesday, York, 555-0102 and $55, and Cy Fox, C-3, Friday, Bath, 555-0103 and $12.

      Customer name: Ann Lee
      Order number: A-1
      Delivery date: Monday
      Delivery address: Leeds
      Contact phone: 555-0101
      Amount due: $40

- Right: a suggestion. README.md says that wording which comes up twice with eight or more words unchanged is proposed, and none of its exceptions applies.
- Seen: **"Nothing new."** With "Total amount due" as the last label, the form is proposed.

### For the owner to decide

Each of these was seen, and may be deliberate.

- **Two suggestions can give one name to different things.** From the same two letters, the page proposed "Dear {Name}, …" and "Your case is now with {Name} who will call…". Saved as they are and used in one letter, they give "Dear Ann" and "with Ann", where the letter had "with Tom". It takes Separate to get that letter back.
- **Tab or Enter in an unfilled choice picks its first option.** Tabbing past [Place] in `mtg` writes "in my office", and the page says "All filled in". README.md says that Enter skips a blank that's unfilled.
- **A space beside the hyphens keeps two letters as one.** After "--- ", a second `inv` arrives with the first customer's name, invoice and amount. The space can't be seen, and the only sign is a notice that lasts five seconds.
- **A capital and a linked blank.** `{When: tomorrow}, yes, {When}.` stays small when a capital sets it off, though the ticket asks for a capital in any text that a blank arrives with. And after `Wh` gives "Tomorrow suits me.", a later `see you {When}.` gives "see you Tomorrow."
- **Cutting or dragging one whole copy empties the others.** Moving the "Ann" of "Dear Ann" leaves "Thank you, .", and only the count of blanks to fill says so.
- **Undo is cleared by a click on the open draft's own row.** A letter that was just typed over by mistake is then gone.
- **Saved snippets that can't be read are out of her reach.** With their last five characters cut off, the page shows the starters and a warning. After her next save the warning goes too, and only the browser's developer tools can get at the old ones.
