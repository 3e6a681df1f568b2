// What the game keeps in the browser. It's written out by hand, so that a change to the page's own
// format can't change it too.
import test_tabs { BrowserTab }

// The progress of someone who was last on this morning, such as "sixth", and has made no move.
pub fn save_on(morning: Str, snowfall: Int) -> Text {
  diary = "[\"{morning}\",\{\"snowfall\":{snowfall}}]"
  "\{\"last_morning\":\"{morning}\",\"diaries\":[{diary}]}"
}

// These are just as earlier releases wrote them, and have to go on opening.
pub const save_from_the_first_release = `{"last_morning":"second","diaries":[["first",{"snowfall":1,"moves":[],"best":2}],["second",{"snowfall":0,"moves":[{"guess":[0,"llama"]},{"hint":1}],"best":0}]]}`
pub const save_from_when_words_repeated = `{"last_morning":"ninth","diaries":[["ninth",{"snowfall":1,"moves":[{"guess":[0,"plane"]}],"best":2}]]}`
pub const save_from_before_the_grid = `{"last_morning":"fourth","diaries":[["fourth",{"snowfall":0,"moves":[{"guess":[0,"petal"]}],"best":0}]]}`

// The sixth morning was left turned 30° to the left.
pub const turns_from_an_earlier_release = `{"mornings":[["sixth",{"snowfall":0,"turn":330}]]}`

// A turn has to be less than 360.
pub const unreadable_turns = `{"mornings":[["sixth",{"snowfall":0,"turn":360}]]}`

pub fn saved_progress(tab: BrowserTab) -> Text? { tab.stored(:local, "tracks") }
pub fn saved_turns(tab: BrowserTab) -> Text? { tab.stored(:local, "turns") }
