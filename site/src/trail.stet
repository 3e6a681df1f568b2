// The marks that a word leaves in the snow.
import ./keyboard { Letters, Spot, key_of }

// One footprint, made by the letters from `from` up to but not including `to`.
pub data Print { spot: Spot, from: Int, to: Int }

// The robin lands twice in the same place for a doubled letter.
pub fn Print.is_deep(self) -> Bool { @to - @from > 1 }

pub fn prints_of(letters: Letters) -> List<Print> {
  // The prints account for every letter, once and in order.
  claim result.is_empty() == letters.is_empty()
  claim if not letters.is_empty() {
    result[0].from == 0 and result[result.size - 1].to == letters.size
  }

  claim every at in 1..result.size { result[at].from == result[at - 1].to }
  claim every print in result { 0 <= print.from < print.to <= letters.size }
  claim every at in 0..letters.size {
    any print in result { print.from <= at < print.to }
  }

  // Every footprint lies on the key for its letter.
  claim every print in result {
    every at in print.from..print.to { print.spot == key_of(letters[at]) }
  }

  // A print is deep exactly when its letter is doubled, and a doubled letter never leaves two.
  claim every print in result {
    print.is_deep()
      == (print.from + 1 < letters.size and letters[print.from + 1] == letters[print.from])
  }

  claim every at in 1..result.size { result[at].spot != result[at - 1].spot }

  var prints = List<Print>()
  for at, letter in letters.bytes {
    if at > 0 and letters[at - 1] == letter {
      prints[prints.size - 1].to = at + 1
    } else {
      prints.push(Print { spot: key_of(letter), from: at, to: at + 1 })
    }
  }

  prints
}

// The robin hopped out the first `landed` letters of `word`, and flew off if there were more.
pub data Trail { word: Letters, landed: Int } where 1 <= landed <= word.size

pub fn Trail.whole(word: Letters) -> Trail {
  require not word.is_empty()

  Trail { word, landed: word.size }
}

pub fn Trail.visible(self) -> Letters { @word[..@landed] }

pub fn Trail.prints(self) -> List<Print> {
  // The letters that the robin landed on have prints, and the missing ones don't.
  claim every at in 0..@landed {
    any print in result { print.spot == key_of(@word[at]) }
  }

  claim every print in result {
    0 <= print.from < @landed and print.spot == key_of(@word[print.from])
  }

  // There's a deep print wherever one of them is doubled, and nowhere else.
  claim every at in 1..@landed {
    if @word[at - 1] == @word[at] {
      any print in result { print.is_deep() and print.spot == key_of(@word[at]) }
    }
  }

  claim every print in result {
    if print.is_deep() {
      print.from + 1 < @landed and @word[print.from] == @word[print.from + 1]
    }
  }

  prints_of(@visible())
}

pub fn Trail.missing(self) -> Int {
  // Every letter either left a print or is counted as missing.
  claim result + @prints()[@prints().size - 1].to == @word.size

  @word.size - @landed
}
