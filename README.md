# Tracks Across the Keyboard

A word game on a canvas. Overnight, a robin hopped out some words on a giant QWERTY keyboard, and
snow has hidden everything but its tracks. Read each word from the direction and length of its hops.

Choose a trail and type, or tap the keys on the screen. Rings show where your letters would hop.
Press Enter, and if the word fits, the robin sweeps its keys clear, which helps with the other
trails. A hint uncovers one key, or tells a missing letter once all the trail's keys are clear.

There are twelve mornings, each with a theme as its clue, and they can be played in any order. From
the third, the robin may fly off partway through a word. From the sixth, the keyboard is turned to
an unknown angle. A morning earns a star for being finished, one for no misses and one for no hints,
and "Fresh snow" then brings a field with other words. Progress is saved in the browser.

    stet run --watch    # serves it at http://127.0.0.1:8080, and needs Node 22.15 or later
    stet prove          # proves the claims
    stet test           # runs the tests, of which the page's need Chromium
    stet release        # writes the site to site/dist

It's written in Stet, whose pages are experimental. It has only been tried in Chromium.

## Moving the view

| To | Buttons | Keys | Mouse or fingers |
|-|-|-|-|
| Turn it, from the sixth morning | Turn left and Turn right go 5° at a time, and repeat while held | comma and period | Drag round the middle, with the whole field in view |
| Lay the keyboard like the keypad, once a key is uncovered | Upright | | |
| Look up to three times closer | Closer and Further go in halves | + or =, and - | The wheel, or a pinch |
| Slide it while closer, as far as the whole field showed | | Shift and an arrow | Drag |

While closer, a number goes out of view with its print, and a missing count waits at the nearest
edge. A hint or an accepted word brings the whole field back, at the same turn. Each morning keeps
its turn until fresh snow, but always opens on the whole field. A finished field is upright and
whole, and can't be moved.

Looking is free, and until a key is uncovered it gives nothing away. The field only ever slides,
turns and scales as one piece.

## The rules that it keeps

| Rule | Proved | Only tested |
|-|-|-|
| Every footprint lies on the key for its letter. | Each print is at its letter's place, no two letters share a place, and this holds for whichever word is accepted. A trail's marks in the picture are on the keys that the robin landed on, all of them and no others. Another trail's are left off just the chosen trail's keys and the swept ones. | That the places are QWERTY's, and that the canvas draws the marks there. They're read back for every trail of each morning's first snowfall, and at three more turns. |
| A doubled letter leaves a deeper print. | A key's mark is deep exactly when the robin landed there twice running, even if the trail comes back to it. No trail stops in the middle of a doubled letter. | That it's drawn deeper, on snow and on a swept key. |
| Each hop's direction and length can be seen. | No print's number or missing count covers another, or a print of the chosen trail. | That they keep off its arrowheads and its keys' letters, and stay in view and by their own prints. That the arrows and toes point the right way, that the prints are numbered in order, that the ruler is one key long, and that a screen reader is told the same hops. |
| Any built-in word that fits the visible trail and the uncovered keys is accepted. | For an unsolved trail, a word is accepted exactly then. A word fits exactly when it has the trail's length, and sliding and turning it, with no mirror or stretch, puts its first keys under the prints. | That the page passes on what was typed, and that a morning's field has the whole word list. |
| Interrupted trails show how many letters are missing. | The count is the word's letters less those that left prints. Each unsolved interrupted trail is given a tag with its own count, and no other tag has a plus sign. | That the tags' digits and signs are drawn, and that the count is on the trail's tab. |
| A solved word sweeps its keys. | It sweeps all of its keys and no others, and solves no other trail. No move changes a trail, takes back an answer or covers a key again. | That the canvas uncovers just those, until the field is finished. That each of the 26 shows its own letter, with a print on it or without. |
| An unsolved trail's letters stay hidden. | A letter is known to the player exactly when its print's key is swept, or a hint has told it. A hint is counted only if it uncovers something, and there's one for as long as a letter is unknown. | That the tabs and boxes show just the known letters, and that the picture doesn't give away the missing ones. |
| Later mornings turn the keyboard. | It's straight for five mornings, and then turned by 15° to 180°, one way or the other. | That the prints, arrows and keys turn together, and that the rings and the text for screen readers don't give the angle away. |
| A field can always be finished. | For every morning and snowfall, making the field ends without a panic, and gives the morning's number of trails. Whatever has been played, the robin's own words then finish it. | That the trails suit the morning's theme, lengths and number of flights, and help each other. |
| Fresh snow has no word of the field before. | From any snowfall, the search for the next one ends without a panic, and its field has none of the words that the robin wrote in the last. | That it's found within a few dozen snowfalls, and that everyone gets the same ones in the same order. |
| The whole game is in sight. | Nothing. | That there's no scrolling in a window of at least 320 by 568, 360 by 550 or 568 by 320, on each morning, with each kind of reply and at the end. That the field is then at least 180 pixels high, the keypad's keys are 30 wide, and the story and the captions are clear of the prints. |
| Playing again never costs a star. | Nothing that's done to the progress lowers a morning's best. A field has a star for being finished, one for no misses and one for no hints, and a miss is as it's described below. A move or fresh snow changes no other morning, and opening a morning changes none. | That the ending and the calendar show those stars. |
| Every move counts, and comes back from a save. | A recorded move is added to its morning's, and the best rises to the stars that they've earned. Replaying them gives the field that making each in turn would, on every trail. | That the page records each move, and that the moves are read back from storage as they were written. |

The proofs stop where the painting and the views begin. Those about choosing, making and finishing a
field rule out a panic, and the rest are about calls that return. What's drawn is tested by reading
pixels back, nearly all in a laptop's window. Each layout is measured in its tightest windows, in the
fonts that the test machine has. The tests check that the notes have the right pitch, but nobody has
listened to them.

Some things are checked as they run. The build stops unless the very first trails and each morning's
spare ones are fair, and unless the snowfalls that variety.stet lists have no word in common. A save
is checked against its types as it's read.

## Where the brief was silent

- **A word that would fit only by moving the keyboard** would sweep keys away from the prints. So a
  trail is used only if every built-in word that fits it, at any angle, stands on the same keys.
  Several can still fit an interrupted trail, such as SPADE and SPARK, and each is accepted.
- **Trails are found by a random search.** If it ran out of its 20,000 tries, the morning would get
  its spare trails. No snowfall in the tests has needed them.
- **Fresh snow passes over** each snowfall that has a word that the robin wrote in the last field.
  Older words may come back. A save that's on a snowfall which others pass over keeps its field,
  and goes on from there.
- **A miss** is a built-in word of the right length that doesn't fit. The same one counts once. The
  list has about 6,500 words and few plurals, so a word that isn't in it costs nothing.
- **A refused word** stays in its boxes, and Erase takes off its last letter. If it's full, a letter
  starts a new word for as long as the refusal is showing. One that was too short is added to.
- **A key that a trail comes back to** has one print, with each of its numbers. Those are listed
  with commas, as a doubled letter's are, so a plus sign only ever means missing letters.
- **The chosen trail comes first.** Its numbers and the missing counts move to whichever side of a
  print hides none of it, and a thin line ties one to its print if it has to go further. They may
  cover other trails' prints and other keys' letters. The rings for what's typed, and their letters,
  may cover anything but those tags.
- **Typing needs a Latin layout.** With another, the keys on the screen still work, but they're out
  of the tab order, so someone who has only a keyboard has to switch layouts.
- **A smaller window may scroll,** and so may one whose text has been enlarged.
- **A save holds moves, and not fields.** Changing the themes or the word list can change a
  morning's trails, and its saved moves are then judged against the new ones. Stars are kept. A
  test pins the trails of 1,200 fields, so that such a change is likely to be noticed.

## The code

It's all in site/src, with each file's tests beside it.

- **The rules** have no vars or views: keyboard, trail, shape, fairness, field, mornings and
  progress. The words are in words.txt and themes. Turning has the proofs about shape, and variety
  the one about fresh snow.
- **The picture:** camera, stage, robin, sketch, marks and tags work out what goes where, and
  paint/ draws it.
- **The page:** game has the state, and app, snowfield, desk, keypad, ending, calendar and help have
  the views.

It uses Stet's look, icons, tabs, dialog, tooltips and shortcuts. It leaves out toasts, since a
reply belongs beside the word and should stay until the next move, and extra/gestures, since the
camera frames the whole field and there's nothing to pan or zoom.
