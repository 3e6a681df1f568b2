# Tracks Across the Keyboard

This is a word game for the browser. Overnight, a robin hopped out some words on a giant QWERTY
keyboard, and snow has hidden everything but its tracks. You read each word from the direction and
length of its hops.

## Start it and play

The game is written in Stet, whose pages are experimental, and needs Node 22.15 or later. Run this,
and open http://127.0.0.1:8080.

    stet run --watch

The first morning's clue is "Wintry things", and its first trail has four numbered prints. Press
Grid to count the hops between them in keys, and look for keys that lie the same way.

| From print | The robin hops | That is the way from |
|-|-|-|
| 1 to 2 | 4.5 right and 1 down | S to N |
| 2 to 3 | 2.25 right and 2 up | N to O |
| 3 to 4 | 7 left | O to W |

Type SNOW, or tap it on the keypad, and a ring appears round each print. Press Enter, and the game
says "SNOW fits, and its keys are swept clear." Two of those keys lie under the second trail, which
now reads W•N•. That one is WIND, and the last is CHILL.

## The rules, and what's proved

The proofs cover the rules, and the numbers that the picture is drawn from. **Whatever isn't marked
"Proved" below is only tested,** and so, for every rule, are the drawing, the text, the controls and
the saving. A proof rules out a crash or a hang only where it says so.

### The brief's own rules

1. **Every footprint lies on the key for its letter.** Proved: each letter that the robin landed on
   has a print on its key, whichever word is accepted. There are no other prints, and no two letters
   share a key. That the layout is QWERTY is only tested.
2. **A doubled letter leaves a deeper print.** Proved: a print is deep exactly when the robin landed
   there twice running, even if the trail comes back to that key, and no trail stops inside a
   doubled letter. That it looks deeper, on snow and on a swept key, is only tested.
3. **Any built-in word that fits the visible trail and the uncovered keys is accepted.** Proved: an
   unsolved trail accepts just those words. A word fits when it's the right length, and its first
   keys can be slid and turned under the prints, with no mirroring or stretching. That each field
   gets the whole word list is only tested.
4. **Interrupted trails show how many letters are missing.** Proved: until it's solved, each has a
   tag with that count, such as +2, and no other tag has a plus sign. That the count stays in sight
   is only tested.
5. **Each hop's direction and length can be seen.** Proved: the room set aside for a tag never
   overlaps another's, or that of a print of the chosen trail. The numbers' order, the arrows, the
   toes, the one-key ruler and a screen reader's account of the hops are only tested.
6. **A solved word sweeps its keys.** Proved: it sweeps just its own keys, and solves no other
   trail. No move changes a trail, takes back an answer or covers a key again. That each key shows
   its own letter is only tested.
7. **Later mornings turn the keyboard.** Proved: it's straight for five mornings, and then turned by
   15° to 180° either way. It's only tested that the picture turns as one, and that the angle is a
   secret, from a screen reader too, just until a key is uncovered.

### Mornings and fields

The twelve mornings can be played in any order. Each has a theme, and from the third the robin may
fly off partway through a word. A trail is used only if every word that fits it, at any angle,
stands on the same keys, though both SPADE and SPARK may fit an interrupted one. A random search
finds trails that suit the morning and help each other, and falls back on spare ones after 20,000
tries.

Fresh snow replaces a finished field with the next one that has new words, which is at most a few
dozen on. Older words may come back, and everyone gets the same fields in the same order.

Proved: making a field and finding the next never crash or hang. A field has its morning's number of
trails, and the robin's own words always finish it. After fresh snow, the robin writes none of the
words that it wrote in the last field. These proofs rest on the spare trails, the very first ones
and the fields that variety.stet lists, which the build checks.

### Typing and checking

Each trail keeps what was typed for it. A refused word stays in its boxes, and Erase takes off its
last letter. A letter starts a new word when every box is full, and otherwise adds to it. A known
letter doesn't fill its box until it's typed.

Enter checks the word, and only once if it's held. On a button that was reached by Tab, it presses
that instead, until the button is disabled or the view is moved in another way. For half a second
after a word is accepted, Check and Enter do nothing. Typing, erasing, clearing the word or choosing
a trail ends that pause. A hint or moving the view works as usual, and doesn't end it.

Rings show where the typed letters would hop from the first print, and follow the first hop while
the angle is unknown. A ring is broken by gaps unless it's exactly on the print with its letter's
number, or both numbers for a doubled letter.

Proved: an unsolved trail accepts a built-in word of the right length exactly when no ring is
broken. Two trails that look alike break the same rings, so that tells nothing of the missing
letters, the place on the keyboard or an unknown angle. Which ring is broken is only tested.

### Hints, misses and stars

A hint uncovers one key of the chosen trail, or tells a missing letter once they're all clear. A
miss is a built-in word of the right length that doesn't fit, and the same one counts once. The list
has about 6,500 words and few plurals, so a word that isn't in it costs nothing. A finished field
earns a star, another for no misses and another for no hints.

Proved: misses and stars are counted in that way, and a morning's best never falls. A letter is
given away only once its key is swept or a hint has told it. There's a hint while any letter is
unknown, and it counts only if it shows one. Only checking a word or taking a hint records a move,
and the Grid button records none. It's only tested that moving the view records none, and that the
picture keeps the missing letters secret.

### Moving the view

| To | Buttons | Keys | Mouse or fingers |
|-|-|-|-|
| Turn it | Turn left, Turn right | comma, period | Drag round the whole field's middle |
| Lay it like the keypad | Upright | | |
| Zoom | Closer, Further | + or =, and - | The wheel, or a pinch |
| Slide it while closer | | Shift and an arrow | Drag |

The view jumps to its place as one piece. Moving it goes by the prints alone, so it gives nothing
away, and it leaves the letters, the reply and the chosen trail as they were. It turns about its
middle, by 5° for a press, which repeats while held. Closer and Further go to the next half step,
such as 1.5 times the size. A hint, an accepted word or opening a morning brings the whole field
back, at the same turn. A finished field is upright and whole, and has no view buttons.

Proved: the view stays between one and three times the whole field's size, and within its edges. A
turn goes by just the degrees asked for, and zooming and sliding never turn it. Upright does nothing
until a key is uncovered, and then lays the keyboard straight. A straight morning can't be turned,
and a finished field can't be moved. Each field starts unturned, and each morning keeps its own turn
until fresh snow.

### The grid

The Grid button shows or hides squares that cover the field, and slide and grow with it. They lie
under everything else, fainter than a print but plain on the snow. The choice is off at first, holds
for all mornings, and changes nothing else. The squares move to the next trail as soon as a word is
accepted. The button is beside Hint, and a finished field has neither.

Proved: a square is one key long, and two lines cross on the chosen trail's first print, solved or
not. The grid is level with the screen until a key is uncovered, and then lies at the keys' angle. A
finished field has none, and any other can show one.

### The picture

The chosen trail is drawn boldly, with its prints' numbers on tags, though one that was just solved
stays bold while the robin hops it. A key that's landed on again has one print, with commas between
its numbers. A tag stays in sight beside its print, or is tied to it by a line. It keeps off the
chosen trail's prints, arrowheads and letters, but may cover others. Rings and their letters may
cover anything but tags, and a broken ring is drawn over whole ones, on a white band. While closer,
a count or a ring's letter that would be out of view waits at the nearest edge.

Proved: a print of the chosen trail has a number exactly while it counts as in view. Another trail's
print is left out only on a swept key, or under the chosen trail's.

The game needs no scrolling in a window of at least 320 by 568, 360 by 550 or 568 by 320. The field
is then at least 180 pixels high, the keypad's keys are 30 wide, and Grid and the view's buttons are
30 each way. The view's buttons lie over the field's bottom right corner, and cover no tag. At any
turn, the whole-field view shrinks until no print is under them, the story or a caption.

In forced colors, light or dark, the field keeps its own, all text is legible and every state is
marked. Typed boxes and swept keys are filled in, a known letter is thin and slanted, the next box
is outlined, and doubled letters' boxes and typed keys have a second edge. After the browser's
graphics restart, every canvas is as it was within a second, with no move recorded.

### Saving

The browser keeps the moves, the stars, the turns, and the choices of grid and sound. A save is
checked as it's read, and one that's on a field which fresh snow now passes over keeps that field.
Tabs share what's saved, but not how close they are, and one's progress brings the others back to
the whole field.

Proved: a recorded move is added to its own morning alone, whose best rises to the stars earned.
Fresh snow and opening a morning touch no other morning's moves, and replaying the moves gives the
field that making them did. That the page records each move, and changes the progress in no other
way, is only tested.

## Limits

- A save that can't be read loses its stars, and the game starts afresh without saying so.
- A save holds moves and not fields, so changing the themes or the word list can turn saved answers
  into misses, though stars are kept. A test pins 1,200 fields to catch that.
- Typing needs a Latin layout. The keypad works with any, but Tab doesn't reach it.
- A reload goes to the morning that any tab opened last.
- If storage is blocked, the warning covers a small phone's buttons until it's dismissed.
- After a click on a button in the header, Enter presses it again.
- A screen reader isn't told which rings are broken.
- A ring that's out of view doesn't show whether it's broken.
- A smaller window, or one with enlarged text, may scroll.
- The game has only been tried in Chromium, and nobody has listened to its sound.

## Working on it

    stet prove          # proves the claims
    stet test           # runs the tests, of which the page's need Chromium
    stet test --scripts # also runs the two scripts in test/
    stet release        # writes the site to site/dist

The scripts are the only tests of the forced colors and of a restored canvas. They're skipped, with
the reason, where there's no Chromium or it won't start, as it won't for root. The other tests read
the canvas's pixels, mostly in a laptop's window, and measure each layout in the test machine's
fonts.

The code is in site/src, with each file's tests beside it. What the tests share is in helpers/, and
typing.tests has a model of the desk.

- **The rules** are in keyboard, trail, shape, on_print, rings, fairness, field, mornings and
  progress, with longer proofs in fit_proofs, on_print_proofs and variety. The words are in
  words.txt and themes.
- **The view** has its rules in viewpoint and dial, and its state in looking and saved_turns.
  Pointing and view_buttons change it.
- **The picture** is worked out by camera, stage, robin, marks, tags and grid, and drawn by paint/.
- **The page** has its state in game, and its views in app, snowfield, desk, keypad, grid_button,
  ending, calendar and help. The rule for Enter and the focus is in enter.

It uses Stet's look, icons, tabs, dialog, tooltips, shortcuts, extra/gestures and extra/zoomable's
rules. It leaves out zoomable's frame and buttons, since the tags and the ruler are drawn afresh at
each size, and toasts, since a reply should stay beside the word until the next move.
