# Tracks Across the Keyboard

A word game on a canvas. Overnight, a robin hopped out some words on a giant QWERTY keyboard, and
snow has hidden everything but its tracks. Read each word from the direction and length of its hops.

Choose a trail and type, or tap the keys on the screen. Rings show where your letters would hop.
Press Enter, and if the word fits, the robin sweeps its keys clear, which helps with the other
trails. A hint uncovers one key, or tells a missing letter once all the trail's keys are clear.

There are twelve mornings, each with a theme as its clue, and they can be played in any order. From
the third, the robin may fly off partway through a word. From the sixth, the keyboard is turned to
an unknown angle. A morning earns a star for being finished, one for no misses and one for no hints,
and "Fresh snow" then gives it new trails. Progress is saved in the browser.

    stet run --watch    # serves it at http://127.0.0.1:8080, and needs Node 22.15 or later
    stet prove          # proves the claims
    stet test           # runs the tests, of which the page's need Chromium
    stet release        # writes the site to site/dist

It's written in Stet, whose pages are experimental. It has only been tried in Chromium.

## The rules that it keeps

| Rule | Proved | Only tested |
|-|-|-|
| Every footprint lies on the key for its letter. | Each print is at its letter's place, no two letters share a place, and this holds for whichever word is accepted. | That the places are QWERTY's, and that the canvas draws them there, turned or not. |
| A doubled letter leaves a deeper print. | A print is deep exactly when its letter is doubled among those that the robin landed on. | That it's drawn deeper, and that no trail stops in the middle of a doubled letter. |
| Any built-in word that fits the visible trail and the uncovered keys is accepted. | For an unsolved trail, a word is accepted exactly then. A word with the trail's length and hops always fits, and one with a hop of the wrong length never does. | That fitting is the same as sliding and turning one trail onto the other, with no mirror. |
| Interrupted trails show how many letters are missing. | The count is the word's letters less those that left prints. | That it's shown, on the canvas and on the trail's tab. |
| A solved word sweeps its keys. | It sweeps all of its keys and no others, and solves no other trail. | That the canvas uncovers just those, until the field is finished. |
| A field can always be finished. | The robin's own word is accepted, whatever was played before. | That trails are found for every morning and snowfall. It's a random search, which panics after 20,000 tries. |
| Playing again never costs a star. | Neither a move nor fresh snow lowers a morning's best. | How stars are counted, and saving. |

The proofs are about calls that return. The tests check that the notes have the right pitch, but
nobody has listened to them.

## Where the brief was silent

- **A word that would fit only by moving the keyboard** would sweep keys away from the prints. So a
  trail is used only if every built-in word that fits it, at any angle, stands on the same keys.
  Several can still fit an interrupted trail, such as SPADE and SPARK, and each is accepted.
- **A miss** is a built-in word of the right length that doesn't fit. The same one counts once. The
  list has about 6,500 words and few plurals, so a word that isn't in it costs nothing.
- **A key that a trail comes back to** has one print, with each of its numbers.
- **A save holds moves, and not fields.** Changing the themes or the word list can change a
  morning's trails, and its saved moves are then judged against the new ones. Stars are kept.

## The code

It's all in site/src, with each file's tests beside it.

- **The rules** have no vars or views: keyboard, trail, shape, fairness, field, mornings and
  progress. The words are in words.txt and themes.
- **The picture:** camera, stage, robin and sketch work out where things are, and paint/ draws them.
- **The page:** game has the state, and app, snowfield, desk, keypad, ending, calendar and help have
  the views.

It uses Stet's look, icons, tabs, dialog, tooltips and shortcuts. It leaves out toasts, since a
reply belongs beside the word and should stay until the next move, and extra/gestures, since the
camera frames the whole field and there's nothing to pan or zoom.
