// The built-in words, any of which may be given as an answer.
import ./keyboard { Letters }

const listed: Str = embed "words.txt"

pub const built_in: List<Letters> = listed.words().list().filter_map(word => Letters.of(word))
