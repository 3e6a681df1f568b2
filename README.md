# Tracks Across the Keyboard

A word game on a canvas. Overnight, a robin hopped out some words on a giant QWERTY keyboard, and
snow has hidden everything but its tracks. Read each word from the direction and length of its hops.

Choose a trail and type, or tap the keys on the screen. Rings show where your letters would hop.
Press Enter, and if the word fits, the robin sweeps its keys clear, which helps with the other
trails. A hint uncovers one key, or tells a missing letter once all the trail's keys are clear.

There are twelve mornings, each with a theme as its clue, and they can be played in any order. From
the third, the robin may fly off partway through a word. From the sixth, the keyboard is turned to
an unknown angle. A morning earns a star for being finished, one for no misses and one for no hints,
and "Fresh snow" then brings a field with other words. Progress is saved in the browser.

    stet run --watch    # serves it at http://127.0.0.1:8080, and needs Node 22.15 or later
    stet prove          # proves the claims
    stet test           # runs the tests, of which the page's need Chromium
    stet release        # writes the site to site/dist

It's written in Stet, whose pages are experimental. It has only been tried in Chromium.

## Moving the view

| To | Buttons | Keys | Mouse or fingers |
|-|-|-|-|
| Turn it, from the sixth morning | Turn left and Turn right go 5° at a time, and repeat while held | comma and period | Drag round the middle, with the whole field in view |
| Lay the keyboard like the keypad, once a key is uncovered | Upright | | |
| Look up to three times closer | Closer and Further go in halves | + or =, and - | The wheel, or a pinch |
| Slide it while closer, as far as the whole field showed | | Shift and an arrow | Drag |

While closer, a number goes out of view with its print, and a missing count waits at the nearest
edge. A hint or an accepted word brings the whole field back, at the same turn. Each morning keeps
its turn until fresh snow, but always opens on the whole field. A finished field is upright and
whole, and can't be moved.

## The grid

Grid shows or hides squared paper on the snow, to count the hops by. Its squares are one key each
way, and two of its lines cross on the chosen trail's first print, solved or not. It covers the
field, under everything else, and slides and grows with it. Once a key is uncovered, its lines run
along the keys' edges. It's off at first, and the choice holds for all mornings, through a reload or
fresh snow. A finished field has no grid, and using it never costs a star.

## The rules that it keeps

| Rule | Proved | Only tested |
|-|-|-|
| Every footprint lies on the key for its letter. | Each print is at its letter's place, no two letters share a place, and this holds for whichever word is accepted. A trail's marks in the picture are on the keys that the robin landed on, all of them and no others. Another trail's are left off just the chosen trail's keys and the swept ones. | That the places are QWERTY's, and that the canvas draws the marks there. They're read back for every trail of each morning's first snowfall, and at three more turns. |
| A doubled letter leaves a deeper print. | A key's mark is deep exactly when the robin landed there twice running, even if the trail comes back to it. No trail stops in the middle of a doubled letter. | That it's drawn deeper, on snow and on a swept key. |
| Each hop's direction and length can be seen. | No print's number or missing count covers another, or a print of the chosen trail. Each of that trail's prints has a number exactly while its middle is on the canvas. | That they keep off its arrowheads and its keys' letters, and stay in view and by their own prints. That the arrows and toes point the right way, that the prints are numbered in order, that the ruler is one key long, and that a screen reader is told the same hops, as they now lie. |
| Any built-in word that fits the visible trail and the uncovered keys is accepted. | For an unsolved trail, a word is accepted exactly then. A word fits exactly when it has the trail's length, and sliding and turning it, with no mirror or stretch, puts its first keys under the prints. | That the page passes on what was typed, and that a morning's field has the whole word list. |
| Interrupted trails show how many letters are missing. | The count is the word's letters less those that left prints. Each unsolved interrupted trail is given a tag with its own count, and no other tag has a plus sign. | That the tags' digits and signs are drawn, that the count is on the trail's tab, and that it stays in sight while closer, by the nearest edge. |
| A solved word sweeps its keys. | It sweeps all of its keys and no others, and solves no other trail. No move changes a trail, takes back an answer or covers a key again. | That the canvas uncovers just those, until the field is finished. That each of the 26 shows its own letter, with a print on it or without. |
| An unsolved trail's letters stay hidden. | A letter is known to the player exactly when its print's key is swept, or a hint has told it. A hint is counted only if it uncovers something, and there's one for as long as a letter is unknown. | That the tabs and boxes show just the known letters, and that the picture doesn't give away the missing ones. |
| Later mornings turn the keyboard. | It's straight for five mornings, and then turned by 15° to 180°, one way or the other. | That the prints, arrows and keys turn together, and that the rings and the text for screen readers don't give the angle away. |
| Until a key is uncovered, the view gives nothing away. | A turn goes by just the degrees asked for, whatever the keyboard's angle. Upright does nothing until then, and no other change to the view turns it. | That the framing, zooming and sliding go by the prints alone. Three fields that look alike, on different keys and at different angles, still do after any run of changes. |
| The view moves as one piece, and within its limits. | It stays between one and three times the whole field's size, and inside the whole-field view. Upright brings the keyboard's angle to zero. A straight keyboard can't be turned, and a finished field can't be moved. | That the camera goes by those numbers, and only slides, turns and scales. The sizes that Closer and Further step through, that the view follows the pointer, and when the whole field comes back. |
| Looking is free. | Nothing on the page records a move except checking a word and taking a hint. | That moving the view does neither, and leaves the letters, the reply and the chosen trail alone. |
| The grid counts keys from the chosen trail's first print. | Its square is the camera's key, and its crossing is where the camera puts that trail's first key, solved or not. It's at the keys' angle once one is uncovered, and level until then. There's a grid to show exactly while the field is unfinished. | That its lines go by those numbers and reach every edge, in any view. That it's drawn only when it's on, for the chosen trail, with squares as long as the ruler. That it's under the rest, fainter than a print, and stands out from each morning's snow. |
| The grid is free. | Its button records no move. | That it leaves the letters, the reply, the chosen trail, the view and the saved progress alone, and that the choice is saved and read back. |
| Each morning keeps its own turn. | Keeping a turn changes no other morning's, and it isn't given to any other snowfall. With none kept, every field is unturned. | That it's saved and read back, and that two tabs share it. |
| A field can always be finished. | For every morning and snowfall, making the field ends without a panic, and gives the morning's number of trails. Whatever has been played, the robin's own words then finish it. | That the trails suit the morning's theme, lengths and number of flights, and help each other. |
| Fresh snow has no word of the field before. | From any snowfall, the search for the next one ends without a panic, and its field has none of the words that the robin wrote in the last. | That it's found within a few dozen snowfalls, and that everyone gets the same ones in the same order. |
| The whole game is in sight. | Nothing. | That there's no scrolling in a window of at least 320 by 568, 360 by 550 or 568 by 320, on each morning, with each kind of reply and at the end. That the field is then at least 180 pixels high, the keypad's keys are 30 wide, and Grid and the view's buttons are 30 each way. That with the whole field in view, at any turn, the story, the captions and the buttons are clear of the prints, and the buttons of the tags. |
| Playing again never costs a star. | Nothing that's done to the progress lowers a morning's best. A field has a star for being finished, one for no misses and one for no hints, and a miss is as it's described below. A move or fresh snow changes no other morning, and opening a morning changes none. | That the ending and the calendar show those stars. |
| Every move counts, and comes back from a save. | A recorded move is added to its morning's, and the best rises to the stars that they've earned. Replaying them gives the field that making each in turn would, on every trail. | That the page records each move, and that the moves are read back from storage as they were written. |

The proofs stop where the painting and the views begin. Those about choosing, making and finishing a
field rule out a panic, and the rest are about calls that return. What's drawn is tested by reading
pixels back, nearly all in a laptop's window. Each layout is measured in its tightest windows, in the
fonts that the test machine has. The tests check that the notes have the right pitch, but nobody has
listened to them.

Some things are checked as they run. The build stops unless the very first trails and each morning's
spare ones are fair, and unless the snowfalls that variety.stet lists have no word in common. A save
is checked against its types as it's read.

## Where the brief was silent

- **A word that would fit only by moving the keyboard** would sweep keys away from the prints. So a
  trail is used only if every built-in word that fits it, at any angle, stands on the same keys.
  Several can still fit an interrupted trail, such as SPADE and SPARK, and each is accepted.
- **Trails are found by a random search.** If it ran out of its 20,000 tries, the morning would get
  its spare trails. No snowfall in the tests has needed them.
- **Fresh snow passes over** each snowfall that has a word that the robin wrote in the last field.
  Older words may come back. A save that's on a snowfall which others pass over keeps its field,
  and goes on from there.
- **A miss** is a built-in word of the right length that doesn't fit. The same one counts once. The
  list has about 6,500 words and few plurals, so a word that isn't in it costs nothing.
- **A refused word** stays in its boxes, and Erase takes off its last letter. If it's full, a letter
  starts a new word for as long as the refusal is showing. One that was too short is added to.
- **A key that a trail comes back to** has one print, with each of its numbers. Those are listed
  with commas, as a doubled letter's are, so a plus sign only ever means missing letters.
- **The chosen trail comes first.** Its numbers and the missing counts move to whichever side of a
  print hides none of it, and a thin line ties one to its print if it has to go further. They may
  cover other trails' prints and other keys' letters. The rings for what's typed, and their letters,
  may cover anything but those tags.
- **The view's buttons** lie over the field's bottom right corner. On a small field, the whole-field
  view shrinks a little where a print would otherwise be under them. A finished field has none.
- **The view jumps** to where it's put, with no easing, and so does going back to the whole field.
  While closer, it turns about what's in its middle. From a size between two steps, Closer and
  Further go to those steps.
- **A ring's letter stays at the edge** when its ring is out of view, as a count does.
- **Enter presses a view button that was reached by Tab,** until that's disabled. Moving the view in
  any other way leaves Enter to check the word. An Enter that's held checks it only once.
- **Two tabs share a morning's turn,** but not how close they are. Whatever one saves of its
  progress brings the other back to the whole field.
- **Until a key is uncovered, the grid is level with the screen,** and the prints turn over it.
  Lines along the buried keys would give away the unknown angle.
- **The Grid button is beside Hint,** since the smallest field has no room for a sixth button. Like
  Hint, it's gone from a finished field. Enter presses it if it was reached by Tab. Two tabs share
  the choice.
- **The grid moves on as soon as a word is accepted,** while the robin is still hopping that word.
- **Typing needs a Latin layout.** With another, the keys on the screen still work, but they're out
  of the tab order, so someone who has only a keyboard has to switch layouts.
- **A smaller window may scroll,** and so may one whose text has been enlarged.
- **A save holds moves, and not fields.** Changing the themes or the word list can change a
  morning's trails, and its saved moves are then judged against the new ones. Stars are kept. A
  test pins the trails of 1,200 fields, so that such a change is likely to be noticed.

## The code

It's all in site/src, with each file's tests beside it.

- **The rules** have no vars or views: keyboard, trail, shape, fairness, field, mornings and
  progress. The words are in words.txt and themes. Turning has the proofs about shape, and variety
  the one about fresh snow.
- **The view:** viewpoint has its rules, turns what's saved of it, and dial a drag's angle. Looking
  has its state, and pointing and view_buttons change it.
- **The picture:** camera, stage, robin, sketch, marks, tags and grid work out what goes where, and
  paint/ draws it.
- **The page:** game has the state, and app, snowfield, desk, keypad, ending, calendar and help have
  the views. Grid_button has that button and its saved choice.

It uses Stet's look, icons, tabs, dialog, tooltips, shortcuts and extra/gestures, and
extra/zoomable's rules for a zoom. It leaves out that package's frame and buttons, since they
enlarge a finished picture in steps of their own, while the tags and the ruler here have to be drawn
afresh. It also leaves out toasts, since a reply belongs beside the word and should stay until the
next move.
