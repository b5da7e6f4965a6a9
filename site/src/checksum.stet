// Check characters. Each method scores every character of a code by its value and its position,
// and the check character brings the total up to a multiple of the alphabet's size.
//
// How well a method works depends on that size: Luhn fails for odd sizes, and rising weights fail
// unless the size is prime. So nothing here is taken on trust. `catches_every_slip` and
// `catches_every_swap` try each character at each position, and the lemmas at the end prove that
// their answers hold for every code.
import json { Json }
import ./digits { Radix }

pub const longest_code = 13

pub table Method | title: Str {
  sum            | "Plain sum"
  barcode        | "Barcode weights"
  luhn           | "Luhn"
  weighted       | "Rising weights"
}

pub Method is Json

pub data Checksum { method: Method, radix: Radix }

// `from_end` is 0 for the check character, 1 for the character before it, and so on.
fn Checksum.score(self, from_end: Int, value: Int) -> Int {
  require 0 <= from_end < longest_code and 0 <= value < @radix
  claim 0 <= result < @radix
  claim if from_end == 0 { result == value }

  is_odd = from_end % 2 == 1
  match @method {
    :barcode if is_odd => 3 * value % @radix
    :luhn if is_odd => (2 * value / @radix + 2 * value) % @radix
    :weighted => (from_end + 1) * value % @radix
    else => value
  }
}

pub fn Checksum.is_word(self, values: [Int]) -> Bool {
  values.size <= longest_code and values.all(value => 0 <= value < @radix)
}

pub fn Checksum.scores(self, word: [Int]) -> List<Int> {
  require @is_word(word)
  claim result.size == word.size
  claim every at in 0..word.size { result[at] == @score(word.size - 1 - at, word[at]) }

  List.filled_by(word.size, at => @score(word.size - 1 - at, word[at]))
}

// `word` has the values of a whole code, which ends with its check character.
pub fn Checksum.passes(self, word: [Int]) -> Bool {
  require @is_word(word)

  @scores(word).sum() % @radix == 0
}

pub fn Checksum.check_value(self, payload: [Int]) -> Int {
  require @is_word(payload) and payload.size < longest_code
  claim 0 <= result < @radix
  claim @passes(payload + [result])

  total = @scores(payload + [0]).sum()
  (@radix - total % @radix) % @radix
}

// Whether the check notices any one wrong character, in codes of this length.
pub fn Checksum.catches_every_slip(self, length: Int) -> Bool {
  require 0 <= length <= longest_code
  claim result == every from_end in 0..length {
    every a in 0..@radix {
      every b in 0..a { @score(from_end, a) != @score(from_end, b) }
    }
  }

  for from_end in 0..length {
    for a in 0..@radix {
      for b in 0..a {
        if @score(from_end, a) == @score(from_end, b) { return false }
      }
    }
  }

  true
}

fn Checksum.pair_score(self, from_end: Int, first: Int, second: Int) -> Int {
  require 1 <= from_end < longest_code and 0 <= first < @radix and 0 <= second < @radix

  (@score(from_end, first) + @score(from_end - 1, second)) % @radix
}

// Whether the check notices any two neighbors that change places, in codes of this length.
pub fn Checksum.catches_every_swap(self, length: Int) -> Bool {
  require 0 <= length <= longest_code
  claim result == every from_end in 1..length {
    every a in 0..@radix {
      every b in 0..a { @pair_score(from_end, a, b) != @pair_score(from_end, b, a) }
    }
  }

  for from_end in 1..length {
    for a in 0..@radix {
      for b in 0..a {
        if @pair_score(from_end, a, b) == @pair_score(from_end, b, a) { return false }
      }
    }
  }

  true
}

// Only one check character fits, even where the method misses other slips.
pub proof fn check_is_unique(checksum: Checksum, one: [Int], other: [Int]) {
  require checksum.is_word(one) and checksum.passes(one)
  require checksum.is_word(other) and checksum.passes(other)
  require 0 < one.size == other.size and every at in 0..one.size - 1 { one[at] == other[at] }
  claim one == other

  last = one.size - 1
  scores = checksum.scores(one)

  // The two words' scores differ only in the last, which is the check's own value.
  prove checksum.scores(other) == scores.with_item_at(last, other[last])
}

pub proof fn slip_fails(checksum: Checksum, word: [Int], at: Int, wrong: Int) {
  require checksum.is_word(word) and checksum.passes(word)
  require checksum.catches_every_slip(word.size)
  require 0 <= at < word.size and 0 <= wrong < checksum.radix and wrong != word[at]
  claim not checksum.passes(word.with_item_at(at, wrong))

  scores = checksum.scores(word)
  score = checksum.score(word.size - 1 - at, wrong)
  prove checksum.scores(word.with_item_at(at, wrong)) == scores.with_item_at(at, score)

  // Only that one score changes, so the total's remainder changes with it.
  remainders_agree(scores.sum(), scores[at], score, checksum.radix)
}

pub spec fn swapped<T: Exact>(items: [T], at: Int) -> [T] {
  items.with_item_at(at, items[at + 1]).with_item_at(at + 1, items[at])
}

pub proof fn swap_fails(checksum: Checksum, word: [Int], at: Int) {
  require checksum.is_word(word) and checksum.passes(word)
  require checksum.catches_every_swap(word.size)
  require 0 <= at < word.size - 1 and word[at] != word[at + 1]
  claim not checksum.passes(swapped(word, at))

  scores = checksum.scores(word)
  first = checksum.score(word.size - 1 - at, word[at + 1])
  second = checksum.score(word.size - 2 - at, word[at])
  prove checksum.scores(swapped(word, at))
    == scores.with_item_at(at, first).with_item_at(at + 1, second)
  prove checksum.pair_score(word.size - 1 - at, word[at], word[at + 1])
    != checksum.pair_score(word.size - 1 - at, word[at + 1], word[at])
  remainders_agree(scores.sum(), scores[at] + scores[at + 1], first + second, checksum.radix)
}

// A total stays a multiple of the radix only if what's put in has the same remainder as what's
// taken out.
proof fn remainders_agree(total: Int, removed: Int, added: Int, radix: Radix) {
  require 0 <= removed <= total and 0 <= added and total % radix == 0
  claim if (total - removed + added) % radix == 0 { removed % radix == added % radix }
}
