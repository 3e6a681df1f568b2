// The fields whose trails and angles the tests know.
import test_tabs { BrowserTab }
import ./page { open_game, open_morning }
import ./picture { Picture }
import ../mornings { Morning, Puzzle }

// A field as the player should find it. A hyphen marks where the robin took flight.
pub data KnownField { morning: Text, snowfall: Int = 0, degrees: Int = 0, trails: Text }

pub const first_fields: List<KnownField> = [
  KnownField { morning: "first", trails: "snow wind chill" },
  KnownField { morning: "second", trails: "llama weasel wolf" },
  KnownField { morning: "third", trails: "stove ladle cook-ie" },
  KnownField { morning: "fourth", trails: "petal bloom weed spa-de" },
  KnownField { morning: "fifth", trails: "lobster oyster squ-id octop-us" },
  KnownField { morning: "sixth", degrees: 32, trails: "guava apple acorn" },
  KnownField { morning: "seventh", degrees: 54, trails: "curtain candle mirr-or" },
  KnownField { morning: "eighth", degrees: 63, trails: "beat fiddle cymbal sing-er" },
  KnownField { morning: "ninth", degrees: 80, trails: "atlas route railw-ay trav-el" },
  KnownField { morning: "tenth", degrees: -145, trails: "night eclipse rock-et neptu-ne" },
  KnownField { morning: "eleventh", degrees: -97, trails: "fairy wiza-rd phoen-ix princ-ess" },
  KnownField { morning: "twelfth", degrees: -118, trails: "dove peacock per-ch magp-ie touc-an" },
]

// These are the turns that the first fields lack.
pub const other_turns: List<KnownField> = [
  KnownField { morning: "sixth", snowfall: 4, degrees: -32, trails: "apple berry plum" },
  KnownField {
    morning: "tenth",
    snowfall: 5,
    degrees: 172,
    trails: "nebula shuttle cosm-os horiz-on",
  },
  KnownField {
    morning: "twelfth",
    snowfall: 3,
    degrees: 113,
    trails: "wren peacock osp-rey puff-in rav-en",
  },
]

// One of those, by its morning's name, such as "twelfth".
pub fn known_field(morning: Str, snowfall: Int = 0) -> KnownField {
  listed = first_fields + other_turns
  listed.first_where(it => it.morning == morning and it.snowfall == snowfall)
    else panic("that field isn't listed")
}

// The letters of each trail that left prints.
pub fn KnownField.landed(self) -> List<Text> {
  @trails.words().list().map(trail => "{trail.cut('-').0}")
}

// The robin's words.
pub fn KnownField.words(self) -> List<Text> {
  @trails.words().list().map(trail => trail.replace("-", ""))
}

// What the rules make of this morning and snowfall.
pub fn KnownField.puzzle(self) -> Puzzle {
  (Morning.from_name(@morning) else panic("no such morning")).puzzle(@snowfall)
}

// The picture that a tab should have while it's on this field.
pub fn KnownField.shown_in(self, tab: BrowserTab) -> Picture {
  Picture {
    tab,
    letters: @landed().join(""),
    degrees: F64(@degrees),
    buttons: if @degrees == 0 { 2 } else { 5 },
  }
}

// The very first field is opened as a newcomer finds it, with nothing saved.
pub fn KnownField.open(self) -> Picture {
  if self == known_field("first") { return @shown_in(open_game()) }
  @shown_in(open_morning(@morning, snowfall: @snowfall))
}

// Small things are easier to read on a sharp screen. The canvas takes the new density when it's
// next painted, so this goes to another trail and back.
pub fn KnownField.open_sharply(self) -> Picture {
  picture = @open()
  picture.tab.resize(1280, 800, pixel_ratio: 2.0)
  for number in [2, 1] { picture.choose(number) }
  picture
}
