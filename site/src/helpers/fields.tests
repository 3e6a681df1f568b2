// The fields whose trails and angles the tests know.
import ./page { open_morning }
import ./picture { Picture }

// A field as the player should find it. A hyphen marks where the robin took flight.
pub data Day { morning: Text, snowfall: Int = 0, degrees: Int = 0, trails: Text }

pub const first_snowfalls: List<Day> = [
  Day { morning: "first", trails: "snow wind chill" },
  Day { morning: "second", trails: "llama weasel wolf" },
  Day { morning: "third", trails: "stove ladle cook-ie" },
  Day { morning: "fourth", trails: "petal bloom weed spa-de" },
  Day { morning: "fifth", trails: "lobster oyster squ-id octop-us" },
  Day { morning: "sixth", degrees: 32, trails: "guava apple acorn" },
  Day { morning: "seventh", degrees: 54, trails: "curtain candle mirr-or" },
  Day { morning: "eighth", degrees: 63, trails: "beat fiddle cymbal sing-er" },
  Day { morning: "ninth", degrees: 80, trails: "atlas route railw-ay trav-el" },
  Day { morning: "tenth", degrees: -145, trails: "night eclipse rock-et neptu-ne" },
  Day { morning: "eleventh", degrees: -97, trails: "fairy wiza-rd phoen-ix princ-ess" },
  Day { morning: "twelfth", degrees: -118, trails: "dove peacock per-ch magp-ie touc-an" },
]

// These are the turns that the first snowfalls lack.
pub const other_turns: List<Day> = [
  Day { morning: "sixth", snowfall: 4, degrees: -32, trails: "apple berry plum" },
  Day { morning: "tenth", snowfall: 5, degrees: 172, trails: "nebula shuttle cosm-os horiz-on" },
  Day {
    morning: "twelfth",
    snowfall: 3,
    degrees: 113,
    trails: "wren peacock osp-rey puff-in rav-en",
  },
]

// The letters of each trail that left prints.
pub fn Day.landed(self) -> List<Text> { @trails.words().list().map(trail => "{trail.cut('-').0}") }

pub fn Day.open(self) -> Picture {
  tab = open_morning(@morning, snowfall: @snowfall)
  Picture {
    tab,
    letters: @landed().join(""),
    degrees: F64(@degrees),
    buttons: if @degrees == 0 { 2 } else { 5 },
  }
}
