# Reviews

## 2027-01-09, at 37729b4

No bug found.

### What was tried

All on the built site, in Chromium, with a mouse, keys and emulated touch.

- **The rules, against a separate model.** 622 random steps through the first four fields of every
  morning: right, wrong and other fitting words, hints, reloads, fresh snow, the view and the grid.
  The verdicts, known letters, swept keys, spoken hops, misses and stars all agreed.
- **Fairness.** Every built-in word was laid over every trail of each morning's first 40 fields. None
  fits by moving the keyboard.
- **Doing it twice.** Double clicks and taps on Fresh snow and Next morning, and double taps on a
  morning that lies over Hint. None took a hint.
- **Saves.** Two tabs, one of them frozen or brought back by Back. Storage that fills up and is then
  freed. The last snowfall, and a field with 1,260 misses, where a move still took about 0.1 s.
- **The view and keys.** A pinch, a held button, a drag let go off the field, How to play opened in
  the middle of either of the last two, disabled buttons, and punctuation that needs Shift.
- **Layout.** Seven fields and states in each of 409 window sizes, none of which scrolled. The grid
  and tags were only looked at in a few pictures, and not measured.

Not tried: another browser, a real phone, a screen reader, or listening to the sound.

### For the owner to decide

These follow README.md, or fall where it's silent, but each could hurt a player. The likeliest is first.

1. **After a hint, a full word ignores typing, and Enter checks the old one.** On morning 1, type
   COLD, press Hint (it finds S), type SNOW and press Enter. The boxes still hold COLD, which is
   refused and costs the star for no misses. If COLD had been refused before the hint, SNOW is
   ignored too, though at no further cost. Nothing says to erase first.
2. **Every ring can circle its print, and the word still be a miss.** How to play says "Press Enter
   when they all land". On morning 7's tenth field (snowfall 10), type ANGEL for the third trail,
   COUCH. The last ring is off by 0.19 of a key, about 8 pixels on a phone, and still surrounds its
   print. It's refused as a miss. That's the closest case in those 480 fields. Nine trails have
   a word within about a quarter of a key, and none is on a morning's first field.
3. **A save that can't be read loses every morning's stars, without a word.** One capital letter in
   a saved move of morning 2 also took morning 1's three stars. The old text is kept under
   "tracks.unread", but the page never offers it. This took an edit by hand.
4. **Changing the words can turn saved answers into misses.** A save of morning 1, snowfall 1, with
   FROST and SLEET from another field, opens unsolved. Read without a mistake, it ends with
   "2 misses". This was a save made by hand, to stand for a change to the themes or the list.
5. **With a non-Latin layout and no pointer, nothing can be typed.** The Russian letter on the S key
   does nothing, the page doesn't say why, and Tab passes over the keypad.
6. **A reload goes to the morning that any tab opened last.** Play morning 1 in one tab, open morning
   7 in another, make a move in the first and reload it: it's on morning 7. No move is lost.

## 2027-01-09, a second review, at e142716

One small bug found. It loses no progress.

### Bug

1. **The field goes blank when the browser's graphics restart, and stays blank.**
   - *Input:* open morning 3 and leave it at rest. Then have Chromium lose and restore its canvases,
     as it does when its graphics process restarts. I forced that with the DevTools protocol's
     `Browser.crashGpuProcess`, with and without an accelerated canvas. I don't know how often a
     player would meet it.
   - *Right answer:* the same picture comes back once the canvases are restored. The trails are the
     whole puzzle, and README.md has the game in sight.
   - *What it did:* the field was a plain pale rectangle with no prints, arrows, tags or ruler, and
     was still so 30 seconds later. The tabs and keypad looked normal, and nothing said what to do.
     Typing a letter brought the trails back, but not the snow's drifts and shadow.

### What was tried

All on the built site, in Chromium, where the first review hadn't looked.

- **The grid and tags, measured.** The canvas's drawing calls were compared with a separate model in
  12,829 views: about 140 fields in each of four windows, turned, closer and slid, before and after
  an answer. Prints, depths, swept keys, the ruler and the grid all agreed. Every count was in sight,
  and no tag was under a button. On a phone, a number can lie midway between two prints.
- **With the robin moving.** On every morning: answers, a hint, turns, zooms and a resize in quick
  succession. Each came to rest on just the picture that a reload gives.
- **The browser's side.** Blocked storage, high-contrast colors, a right click during a drag, the
  tab order, the accessibility tree, and scrolling both dialogs in the smallest windows.
- **Doing it twice.** Double clicks and taps on Check, and two quick presses of Enter.
- **Time.** Fresh snow took under 0.1 s on 40 fields. Memory stayed level over four idle minutes.
- **Words.** The list has no repeat or stray character, and has every theme's words.

Not tried: another browser, a real phone, a screen reader, or listening to the sound.

### For the owner to decide

These are besides the first review's six, which I didn't try again. The likeliest to hurt is first.

1. **A double click on Check also checks the next trail's letters, and can cost a star.** On morning
   1, choose the second trail, type COLD and don't check it. Choose the first, type SNOW and
   double-click Check. SNOW is accepted, but 80 ms later COLD is checked too, and the field ends with
   "1 miss". With one click, it ends with none. A double tap or two quick Enters also check COLD.
   It isn't listed as a bug because an owner could want every press to count, as a test has it do
   for Hint. But a held Enter, and a double click on the last word's Check, count only once.
2. **In high-contrast colors, a known letter looks just like a typed one.** With forced colors, answer
   SNOW on morning 1 and type WI. The boxes read WIN, all alike, and none is marked as next. Typing D
   then makes WID. The keypad doesn't mark swept keys either, and in a dark theme, today's title in
   Mornings is black on dark blue.
3. **With storage blocked, the warning covers the controls on a small phone.** At 375 by 553, after
   the first answer, "Your changes couldn't be saved on this device" lies over the keypad's last row,
   Grid, Hint and Check. Once it's dismissed, play goes on, and the next answer gives no warning.
4. **After a click in the header, Enter presses that button again.** Type SNOW, click the sound
   button and press Enter: the sound comes back on, and SNOW isn't checked. After closing How to play
   or Mornings, Enter opens it again. A click on Grid or a view button leaves Enter to check the word.
