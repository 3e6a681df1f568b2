// The proof that fresh snow always finds new words. Each morning has more fields with no word in
// common than a field has words, so no field can share a word with them all.
part of mornings

// The snowfalls that have those fields, for each morning in order.
type Variety { snowfalls: List<List<u32>> }
  claim @snowfalls.size == Morning.all.size
  claim every morning: Morning { morning.is_varied_by(@snowfalls[Int(morning)]) }

// From snowfall 0, each is the next with no word of those before it. Finding them is too slow for a
// build, which only checks them.
const variety = Variety.of([
  [0, 1, 6, 7],
  [0, 3, 4, 10],
  [0, 1, 2, 13],
  [0, 1, 2, 11, 13],
  [0, 1, 3, 22, 36],
  [0, 1, 2, 3],
  [0, 1, 2, 4],
  [0, 1, 3, 10, 51],
  [0, 2, 4, 19, 23],
  [0, 1, 4, 9, 10],
  [0, 1, 7, 9, 35],
  [0, 1, 2, 5, 194, 325],
]) else panic("a morning's snowfalls have a word in common")

fn Variety.of(snowfalls: List<List<u32>>) -> Variety? {
  if snowfalls.size != Morning.all.size { return none }
  if not Morning.all.all(morning => morning.is_varied_by(snowfalls[Int(morning)])) { return none }
  Variety { snowfalls }
}

fn Morning.is_varied_by(self, snowfalls: [u32]) -> Bool {
  snowfalls.size > @trails and are_unalike(snowfalls.map(snowfall => @words_in(snowfall)))
}

fn are_unalike(fields: [List<Letters>]) -> Bool {
  every later in 0..fields.size {
    every earlier in 0..later { not share_any(fields[earlier], fields[later]) }
  }
}

proof fn one_has_none_of(fields: [List<Letters>], words: [Letters]) {
  require are_unalike(fields) and fields.size > words.size
  claim any field in fields { not share_any(field, words) }

  if fields.all(field => share_any(field, words)) {
    pigeonhole(fields, field => field.first_where(word => words.has(word)) else "", words)
  }
}

// A snowfall that has none of a field's words, at which a search for one would stop at the latest.
spec fn Variety.way_out(self, morning: Morning, words: [Letters]) -> u32 {
  require words.size == morning.trails
  claim not share_any(morning.words_in(result), words)

  snowfalls = @snowfalls[Int(morning)]
  proof one_has_none_of(snowfalls.map(snowfall => morning.words_in(snowfall)), words)
  snowfalls.first_where(snowfall => not share_any(morning.words_in(snowfall), words)) else 0
}
