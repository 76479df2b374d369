# Reviews

## 2027-01-08, of c7276fb

I read the code, and drove the built page in Chromium with real key and mouse events. I tried capitals, abbreviations inside words, choices, dividing lines, dates in UTC+14 and UTC-11, input methods, dragging text, two tabs, reloading, deleting and restoring, bad imports, and storage that's full or cut short. I tried suggestions on some 20 sets of short drafts, on 1,000 letters, and on pasted tables and logs of about 9,000 words, and no search took over 6 seconds. About 90 runs of 50 random edits gave no panic and no unequal copies in the active blank, and Undo or a reload always gave the right text. I saw no proved rule broken. No real phone or other browser was tried.

### Bugs, worst first

**1. An emptied blank outlives its erased passage, and puts stray text in the letter.**

- Input, with the starters: in a new draft, type `Hello.`, Enter twice, `mtg` and Space. It's the wrong snippet, so press Backspace, which empties [Name]. Press Ctrl+End, and then Backspace until just "Hello." and the two line breaks are left. Type `inv`, Space and `Ann`.
- Right: the third line is "Dear Ann,". The whole of `mtg` was erased, so none of its blanks is left, and README.md says that a blank with no copy left is never joined. That's what happens without the first Backspace.
- Seen: the third line is **"AnnAnnDear Ann,"**.
- If she types `Bye.` in place of `inv`, Copy warns of "1 blank still to fill". After a reload, typing `Hi` then gives "HiHiBye.". All that shows of the two copies is a thin mark, and neither Backspace nor Delete at it removes them.
- Selecting the passage and erasing it does the same, if it ends in the emptied blank, as `Thanks, {Name}` does.

**2. A Restore that's refused loses the snippet for good.**

- Input: save `aa` as `one`, and `bb` as `two {>aa}`. Delete `bb` and then `aa`, which is the only order that's allowed. While both notices show, press Restore for `bb`, and then for `aa`.
- Right: she can get both back. She asked in time, and once `aa` is back, nothing stands in the way of `bb`.
- Seen: the first press says "There’s no snippet “aa” to include.", and its Restore button goes. `aa` comes back, and **`bb` can't be had again**.

**3. A repeated form isn't proposed, though twelve of its words are unchanged.**

- Input: three drafts like this one. The others have Bob Ray, B-2, Tuesday, York, 555-0102 and $55, and Cy Fox, C-3, Friday, Bath, 555-0103 and $12.

      Customer name: Ann Lee
      Order number: A-1
      Delivery date: Monday
      Delivery address: Leeds
      Contact phone: 555-0101
      Amount due: $40

- Right: a suggestion. README.md says that wording which comes up twice with eight or more words unchanged is proposed, and none of its exceptions applies.
- Seen: **"Nothing new."** With "Total amount due" as the last label, the form is proposed.

### For the owner to decide

Each of these was seen, and may be deliberate.

- **Two suggestions can give one name to different things.** From the same two letters, the page proposed "Dear {Name}, …" and "Your case is now with {Name} who will call…". Saved as they are and used in one letter, they give "Dear Ann" and "with Ann", where the letter had "with Tom". It takes Separate to get that letter back.
- **Tab or Enter in an unfilled choice picks its first option.** Tabbing past [Place] in `mtg` writes "in my office", and the page says "All filled in". README.md says that Enter skips a blank that's unfilled.
- **A space beside the hyphens keeps two letters as one.** After "--- ", a second `inv` arrives with the first customer's name, invoice and amount. The space can't be seen, and the only sign is a notice that lasts five seconds.
- **A capital and a linked blank.** `{When: tomorrow}, yes, {When}.` stays small when a capital sets it off, though the ticket asks for a capital in any text that a blank arrives with. And after `Wh` gives "Tomorrow suits me.", a later `see you {When}.` gives "see you Tomorrow."
- **Cutting or dragging one whole copy empties the others.** Moving the "Ann" of "Dear Ann" leaves "Thank you, .", and only the count of blanks to fill says so.
- **Undo is cleared by a click on the open draft's own row.** A letter that was just typed over by mistake is then gone.
- **Saved snippets that can't be read are out of her reach.** With their last five characters cut off, the page shows the starters and a warning. After her next save the warning goes too, and only the browser's developer tools can get at the old ones.

## 2027-01-08, of 9997e49

This second review looked where the one above didn't. The code hasn't changed, so its three bugs stand, and the numbers go on from them.

I read the code, and drove the built page in Chromium with real key and mouse events. I tried the snippet editor's keys and buttons, rewording a passage and then going back to its blanks, picking snippets in odd places, and the mouse and arrow keys in a choice. I also tried dates at the ends of months and on a leap day, six browser languages, exporting odd text and importing it again, two tabs typing at once, a frozen tab, the Back button and a phone-sized window. With 1,000 snippets, importing or saving took under 2 seconds. In a draft of 200 filled-in letters, a key took about 125 ms. Suggestions got some 20 sets of odd wording and 40 random ones, with no panic. I saw no proved rule broken. No real phone or other browser was tried.

### Bugs, worst first

**4. Ctrl+Z in the snippet editor undoes the draft behind it, and can delete it.**

- Input: in a new draft, paste `Dear Ann, your order ships on Monday.` Select it all, and press "Make a snippet". In the editor's Text, select "Ann" and press "Own blank". That was the wrong button, so press Ctrl+Z once.
- Right: the editor's text goes back to "Dear Ann, …", or at worst nothing happens. She's working in a dialog, so the draft shouldn't change.
- Seen: the editor still has "Dear {+Item}, …", and **the draft is emptied and leaves the list**, with no notice and no Restore. Redo in the pad brings it back, but once she has opened another draft or reloaded, **it's gone for good**.
- It needs neither pasting nor a button. Type `Thanks for your order. We will ship it on Monday.`, and make a snippet of the second sentence. Type `shp` as its abbreviation, and press Ctrl+Z twice. The first press takes back "shp", and the second takes "Monday." out of the saved draft. Each further press takes another word, and the dialog hides most of the pad.

**5. Once a passage is reworded after its last blank, Tab and a picked snippet land in the middle of it.**

- Input, with the starters: in a new draft, type `inv` and Space, and change "Kind" to "Best". Click the first [Name], and type `Ann`, Tab, `A-1`, Tab, `$5`, Tab. Press Enter twice, and type `PS Call me.`
- Right: the PS comes after "Alder & Finch". README.md says that "Tab ends at the end of the passage that you're in", and it does if the wording is left alone.
- Seen: the last Tab stops in front of "Best", and the letter has **"PS Call me.Best regards,"**.
- Picking does the same, even inside a word. Fill in `inv`, add an "s" to "this note", click "Ann", and pick `lmk` from the list. It should go after the signature. The letter has **"please ignore this note Please let me know if there’s anything else I can help with.s."**

### For the owner to decide

Each of these was seen, and may be deliberate.

- **A short date is month first in a French or German browser.** On 8 January 2027, `{@today as short}` gave "1/8/27", which she and her reader would take for 1 August. The browsers' own forms are 08/01/2027 and 8.1.2027. A British browser gets the day first.
- **The editor's buttons replace what's selected, and that can't be undone.** With the whole text selected, "Choice" leaves just `{Choice: this | that}`, and Ctrl+Z doesn't bring the text back.
- **Picking a one-line snippet just after `---` undoes the dividing line.** With the caret still on that line, `Hi {Name},` gives "--- Hi Ann,", with the last customer's name.
- **Wording that's close to a saved snippet is never proposed, even if it says the opposite.** With "We are writing to tell you that your application for a parking permit has been approved by the council." saved, two drafts that have "refused" in its place give "Nothing new". README.md doesn't give this exception.
- **Curly and straight apostrophes count as different wording.** "I’m sorry that we can’t help and I’ll call you when it’s ready.", written once with each, isn't proposed, though nine words are unchanged. That may be bug 3 again. Nor is a three-sentence Japanese letter that's written to two people.
- **A second Space after an abbreviation fills the first blank.** `inv`, Space, Space leaves a Name of one space, which no longer counts as a blank to fill. Typing `Ann` then gives two spaces in front of every copy.
