# Tracks Across the Keyboard

A word game on a canvas. Overnight, a robin hopped out some words on a giant QWERTY keyboard, and
snow has hidden everything but its tracks. Read each word from the direction and length of its hops.

Choose a trail and type, or tap the keys on the screen. Rings show where your letters would hop,
and one is broken unless it's exactly on the print with its letter's number. Press Enter, and if the
word fits, the robin sweeps its keys clear, which helps with the other trails. A hint uncovers one
key, or tells a missing letter once all the trail's keys are clear.

There are twelve mornings, each with a theme as its clue, and they can be played in any order. From
the third, the robin may fly off partway through a word. From the sixth, the keyboard is turned to
an unknown angle. A morning earns a star for being finished, one for no misses and one for no hints,
and "Fresh snow" then brings a field with other words. Progress is saved in the browser.

    stet run --watch    # serves it at http://127.0.0.1:8080, and needs Node 22.15 or later
    stet prove          # proves the claims
    stet test           # runs the tests, of which the page's need Chromium
    stet test --scripts # also runs those in test/, which drive the built site
    stet release        # writes the site to site/dist

The two scripts in test/ are skipped, with the reason, where there's no Chromium or it won't start,
as it won't for root. Nothing then tests the forced colors or the painting of a restored canvas.

It's written in Stet, whose pages are experimental. It has only been tried in Chromium.

## Moving the view

| To | Buttons | Keys | Mouse or fingers |
|-|-|-|-|
| Turn it, from the sixth morning | Turn left and Turn right go 5° at a time, and repeat while held | comma and period | Drag round the middle, with the whole field in view |
| Lay the keyboard like the keypad, once a key is uncovered | Upright | | |
| Look up to three times closer | Closer and Further go in halves | + or =, and - | The wheel, or a pinch |
| Slide it while closer, as far as the whole field showed | | Shift and an arrow | Drag |

While closer, a number goes out of view with its print, and a missing count waits at the nearest
edge. A hint or an accepted word brings the whole field back, at the same turn. Each morning keeps
its turn until fresh snow, but always opens on the whole field. A finished field is upright and
whole, and can't be moved.

## The grid

Grid shows or hides squared paper on the snow, to count the hops by. Its squares are one key each
way, and two of its lines cross on the chosen trail's first print, solved or not. It covers the
field, under everything else, and slides and grows with it. Once a key is uncovered, its lines run
along the keys' edges. It's off at first, and the choice holds for all mornings, through a reload or
fresh snow. A finished field has no grid, and using it never costs a star.

## The rules that it keeps

The proofs are about the rules, and the numbers that the picture is drawn from. Three things are
only tested, for every rule below:

- **The picture and the page:** that a place on the keyboard goes to the right pixel, and that the
  canvas, the boxes, the tabs and the stars show what the rules worked out.
- **The controls:** that a key, a click or a drag asks the rules for the right thing.
- **Saving:** that the moves, the stars, the turns and the grid's choice are stored, come back, and
  are shared between tabs. If the saved progress can't be read, the game starts afresh with no
  stars, and doesn't say so.

A *move* is checking a word or taking a hint. A *tag* is a print's number, or a count of missing
letters such as +2.

| Rule | Proved | Only tested |
|-|-|-|
| Every footprint lies on the key for its letter. | Each letter that the robin landed on has a print on its key, whichever word is accepted. There are no other prints, and no two letters share a key. A print of a trail that isn't chosen is left out only on a swept key, or under the chosen trail's. | That the keys are laid out as QWERTY. |
| A doubled letter leaves a deeper print. | A print is deep exactly when the robin landed there twice running, even if the trail comes back to that key. No trail stops in the middle of a doubled letter. | That it looks deeper, on snow and on a swept key. |
| Each hop's direction and length can be seen. | The room set aside for a tag never overlaps another tag's, or the room for a print of the chosen trail. That trail's prints have numbers exactly while they count as in view. | That the room is big enough, and which prints are in view. That tags stay in sight, by their own prints, and off the chosen trail's arrowheads and letters. That the numbers are in order, the arrows and toes point the right way, the ruler is one key long, and a screen reader is told the same hops. |
| Any built-in word that fits the visible trail and the uncovered keys is accepted. | An unsolved trail accepts all such words, and no others. A word fits when it's the right length, and its first keys can be slid and turned to lie under the prints, with no mirroring or stretching. | That each field is given the whole word list. |
| Check is for the word that was just typed. | Nothing. | That a letter over a full word starts a new one, and that nothing is checked in the half second after a word is accepted. The boxes and the misses are compared with a model. |
| A miss can be seen coming. | An unsolved trail accepts a built-in word of the right length exactly when none of its rings is broken. | Which rings are the broken ones: those that aren't exactly on the print with their letter's number, or both numbers for a doubled letter. That they're drawn with gaps, at 320 by 568 too. |
| A broken ring tells nothing that the prints don't. | Two trails with the same prints and length break the same rings, whatever their missing letters are, wherever they lie on the keyboard and, until the angle is known, however they're turned. | That the angle counts as known just when it should. |
| Interrupted trails show how many letters are missing. | Until it's solved, each has a tag that counts the letters that left no print. No other tag has a plus sign. | That the count stays in sight while closer, by the nearest edge. |
| A solved word sweeps its keys. | It sweeps all of its keys and no others, and solves no other trail. No move changes a trail, takes back an answer or covers a key again. | That each of the 26 keys shows its own letter. |
| An unsolved trail's letters stay hidden. | A letter is given away only once its print's key is swept, or a hint has told it. There's a hint for as long as a letter is unknown, and a hint is counted only if it shows one. | That the picture doesn't give away the missing letters. |
| Later mornings turn the keyboard. | It's straight for five mornings, and then turned by 15° to 180°, one way or the other. | That the prints, arrows and keys turn together, and that the rings and the text for screen readers don't give the angle away. |
| Until a key is uncovered, the view gives nothing away. | A turn goes by just the degrees asked for, whatever the keyboard's angle. Upright does nothing yet, and zooming and sliding never turn the view. | That the framing, zooming and sliding go by the prints alone. |
| The view moves as one piece, and within its limits. | No change takes it outside one to three times the whole field's size, or past the whole field's edges. Once a key is uncovered, Upright lays the keyboard straight. A straight morning can't be turned, and a finished field can't be moved. | That it moves as one piece. That Closer, Further and the pointer move it as far as they should, and when the whole field comes back. |
| Looking and the grid are free. | Nothing but checking a word or taking a hint records a move, and the Grid button records none. | That moving the view records none. That neither changes the letters, the reply or the chosen trail, and that Grid leaves the view and the progress alone. |
| The grid counts keys from the chosen trail's first print. | A square is one key long, and a crossing is on that print, solved or not. The grid is level until a key is uncovered, and then at the keys' angle. A finished field has none, and any other can show one. | That it shows only when it's on, reaches every edge and matches the ruler. That it's under the rest, fainter than a print, and stands out from each morning's snow. |
| Each morning keeps its own turn. | Turning one morning changes no other, and the turn doesn't carry over to fresh snow. Every field starts unturned. | |
| A field can always be finished. | Making a field never crashes or hangs, and gives the morning's number of trails. Whatever has been played, the robin's own words finish it. | That the trails suit the morning's theme, lengths and number of flights, and help each other. |
| Fresh snow brings new words. | Finding the next field never crashes or hangs, and it has none of the words that the robin wrote in the last. | That it's found within a few dozen snowfalls, and that everyone gets the same fields in the same order. |
| Playing again never costs a star. | No move, fresh snow or change of morning lowers a morning's best, or touches another morning's moves. A finished field earns one star, another for no misses and another for no hints. A miss is just what's described below. | That the page changes the progress in no other way. |
| Every move counts. | A recorded move is added to its morning's, and the best rises to the stars earned. Replaying the moves gives the same field as making them did. | That the page records each move. |
| The picture comes back after the browser's graphics restart. | Nothing. | That a second after the canvases are restored, each is as it was, with no move recorded. That includes those in How to play. |
| It can be played in high-contrast colors. | Nothing. | That in Chromium's forced colors, light and dark, the text is legible and each state is marked: typed, next, doubled and missing letters, swept and typed keys, the chosen tab, Grid, today and the stars. |
| The whole game is in sight. | Nothing. | That there's no scrolling in a window of at least 320 by 568, 360 by 550 or 568 by 320. That the field is then at least 180 pixels high, the keypad's keys are 30 wide, and Grid and the view's buttons are 30 each way. That in the whole-field view, at any turn, the story, the captions and the buttons cover no print, and the buttons no tag. |

A proof rules out a crash or a hang only where the table says so. What's drawn is tested by reading
pixels back, nearly all in a laptop's window. The prints are read for every trail of each morning's
first field, and at three more turns. Each layout is measured in its tightest windows, in the fonts
that the test machine has. The tests check that the notes have the right pitch, but nobody has
listened to them.

Some things are checked as they run. The build stops unless the very first trails and each morning's
spare ones are fair, and unless the snowfalls that variety.stet lists have no word in common. A save
is checked against its types as it's read.

## Where the brief was silent

- **A word that would fit only by moving the keyboard** would sweep keys away from the prints. So a
  trail is used only if every built-in word that fits it, at any angle, stands on the same keys.
  Several can still fit an interrupted trail, such as SPADE and SPARK, and each is accepted.
- **Trails are found by a random search.** If it ran out of its 20,000 tries, the morning would get
  its spare trails. No snowfall in the tests has needed them.
- **Fresh snow passes over** each snowfall that has a word that the robin wrote in the last field.
  Older words may come back. A save that's on a snowfall which others pass over keeps its field,
  and goes on from there.
- **A miss** is a built-in word of the right length that doesn't fit. The same one counts once. The
  list has about 6,500 words and few plurals, so a word that isn't in it costs nothing.
- **A refused word** stays in its boxes, and Erase takes off its last letter.
- **When every box is full,** a letter starts a new word, whatever the reply says. A word that isn't
  full is added to, and a known letter that hasn't been typed doesn't fill its box.
- **For half a second after a word is accepted,** Check and Enter do nothing, so a double press
  doesn't check the next trail's letters. Typing, erasing, clearing the word or choosing a trail
  ends that pause. A hint still counts, and neither it nor moving the view ends the pause.
- **A key that a trail comes back to** has one print, with each of its numbers. Those are listed
  with commas, as a doubled letter's are, so a plus sign only ever means missing letters.
- **The chosen trail comes first.** Its numbers and the missing counts move to whichever side of a
  print hides none of it, and a thin line ties one to its print if it has to go further. They may
  cover other trails' prints and other keys' letters. The rings for what's typed, and their letters,
  may cover anything but those tags.
- **A broken ring is drawn over the whole ones** and their letters, on a white band that keeps its
  gaps plain. So where a word comes back to a key, and only one of its rings there has landed, the
  broken one shows.
- **The view's buttons** lie over the field's bottom right corner. On a small field, the whole-field
  view shrinks a little where a print would otherwise be under them. A finished field has none.
- **The view jumps** to where it's put, with no easing, and so does going back to the whole field.
  While closer, it turns about what's in its middle. From a size between two steps, Closer and
  Further go to those steps.
- **A ring's letter stays at the edge** when its ring is out of view, as a count does.
- **Enter presses a view button that was reached by Tab,** until that's disabled. Moving the view in
  any other way leaves Enter to check the word. An Enter that's held checks it only once.
- **Two tabs share a morning's turn,** but not how close they are. Whatever one saves of its
  progress brings the other back to the whole field.
- **Until a key is uncovered, the grid is level with the screen,** and the prints turn over it.
  Lines along the buried keys would give away the unknown angle.
- **The Grid button is beside Hint,** since the smallest field has no room for a sixth button. Like
  Hint, it's gone from a finished field. Enter presses it if it was reached by Tab. Two tabs share
  the choice.
- **The grid moves on as soon as a word is accepted,** while the robin is still hopping that word.
- **In forced colors,** a typed letter's box and a swept key are filled in, and a known letter is
  thin and slanted. The next box has an outline, and a doubled letter's boxes and a typed key have
  a second edge. The field keeps its own colors.
- **Typing needs a Latin layout.** With another, the keys on the screen still work, but they're out
  of the tab order, so someone who has only a keyboard has to switch layouts.
- **A smaller window may scroll,** and so may one whose text has been enlarged.
- **A save holds moves, and not fields.** Changing the themes or the word list can change a
  morning's trails, and its saved moves are then judged against the new ones. Stars are kept. A
  test pins the trails of 1,200 fields, so that such a change is likely to be noticed.

## The code

It's all in site/src, with each file's tests beside it, and a model of the desk in typing.tests. The
scripts in test/ do what a page test can't: restart the graphics, and force the colors.

- **The rules** have no vars or views: keyboard, trail, shape, fairness, field, mornings and
  progress. The words are in words.txt and themes. Turning has the proofs about shape, and variety
  the one about fresh snow. Landing says whether a typed letter is on its print.
- **The view:** viewpoint has its rules, turns what's saved of it, and dial a drag's angle. Looking
  has its state, and pointing and view_buttons change it.
- **The picture:** camera, stage, robin, sketch, marks, tags and grid work out what goes where, and
  paint/ draws it.
- **The page:** game has the state, and app, snowfield, desk, keypad, ending, calendar and help have
  the views. Grid_button has that button and its saved choice.

It uses Stet's look, icons, tabs, dialog, tooltips, shortcuts and extra/gestures, and
extra/zoomable's rules for a zoom. It leaves out that package's frame and buttons, since they
enlarge a finished picture in steps of their own, while the tags and the ruler here have to be drawn
afresh. It also leaves out toasts, since a reply belongs beside the word and should stay until the
next move.
