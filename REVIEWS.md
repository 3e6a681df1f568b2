# Reviews

## 2027-01-09, at 37729b4

No bug found.

### What was tried

All on the built site, in Chromium, with a mouse, keys and emulated touch.

- **The rules, against a separate model.** 622 random steps through the first four fields of every
  morning: right, wrong and other fitting words, hints, reloads, fresh snow, the view and the grid.
  The verdicts, known letters, swept keys, spoken hops, misses and stars all agreed.
- **Fairness.** Every built-in word was laid over every trail of each morning's first 40 fields. None
  fits by moving the keyboard.
- **Doing it twice.** Double clicks and taps on Fresh snow and Next morning, and double taps on a
  morning that lies over Hint. None took a hint.
- **Saves.** Two tabs, one of them frozen or brought back by Back. Storage that fills up and is then
  freed. The last snowfall, and a field with 1,260 misses, where a move still took about 0.1 s.
- **The view and keys.** A pinch, a held button, a drag let go off the field, How to play opened in
  the middle of either of the last two, disabled buttons, and punctuation that needs Shift.
- **Layout.** Seven fields and states in each of 409 window sizes, none of which scrolled. The grid
  and tags were only looked at in a few pictures, and not measured.

Not tried: another browser, a real phone, a screen reader, or listening to the sound.

### For the owner to decide

These follow README.md, or fall where it's silent, but each could hurt a player. The likeliest is first.

1. **After a hint, a full word ignores typing, and Enter checks the old one.** On morning 1, type
   COLD, press Hint (it finds S), type SNOW and press Enter. The boxes still hold COLD, which is
   refused and costs the star for no misses. If COLD had been refused before the hint, SNOW is
   ignored too, though at no further cost. Nothing says to erase first.
2. **Every ring can circle its print, and the word still be a miss.** How to play says "Press Enter
   when they all land". On morning 7's tenth field (snowfall 10), type ANGEL for the third trail,
   COUCH. The last ring is off by 0.19 of a key, about 8 pixels on a phone, and still surrounds its
   print. It's refused as a miss. That's the closest case in those 480 fields. Nine trails have
   a word within about a quarter of a key, and none is on a morning's first field.
3. **A save that can't be read loses every morning's stars, without a word.** One capital letter in
   a saved move of morning 2 also took morning 1's three stars. The old text is kept under
   "tracks.unread", but the page never offers it. This took an edit by hand.
4. **Changing the words can turn saved answers into misses.** A save of morning 1, snowfall 1, with
   FROST and SLEET from another field, opens unsolved. Read without a mistake, it ends with
   "2 misses". This was a save made by hand, to stand for a change to the themes or the list.
5. **With a non-Latin layout and no pointer, nothing can be typed.** The Russian letter on the S key
   does nothing, the page doesn't say why, and Tab passes over the keypad.
6. **A reload goes to the morning that any tab opened last.** Play morning 1 in one tab, open morning
   7 in another, make a move in the first and reload it: it's on morning 7. No move is lost.
