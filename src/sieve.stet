// A quick way to rule out nearly every word that isn't in a set, without spelling it out.
import random

const byte_weights: List<u64> = List.filled_by(256, byte => {
  var rng = random.new(byte)
  u64(rng.below(1 << 40))
})

// A word's weight is the sum of its parts', so a repair's follows from the scanned word's.
pub fn weight_of(word: Str) -> u64 {
  var weight: u64 = 0
  for byte in word.bytes { weight = weight +% byte_weights[byte] }
  weight
}

// It has a bit set for the weight of each word.
pub type Sieve { bits: List<u64> }

pub fn Sieve.of_keys<V>(words: Map<Text, V>) -> Sieve {
  var sieve = Sieve { bits: List.filled(1 << words.size.bit_width(), u64(0)) }
  for word, _ in words {
    (at, bit) = sieve.place_of(weight_of(word))
    sieve.bits[at] |= bit
  }

  sieve
}

// Returns false only if none of the words has this weight.
pub fn Sieve.may_have(self, weight: u64) -> Bool {
  (at, bit) = @place_of(weight)
  (@bits[at] & bit) != 0
}

fn Sieve.place_of(self, weight: u64) -> (Int, u64) {
  (Int(weight >> 6) & (@bits.size - 1), u64(1) << (weight & 63))
}

test "none of its words is ever ruled out" (words: Map<Text, Bool>) {
  sieve = Sieve.of_keys(words)
  expect words.all((word, _) => sieve.may_have(weight_of(word)))
}

test "most other words are" {
  sieve = Sieve.of_keys(Map.of_pairs<Text, Bool>([("mill", true), ("hill", true)]))
  expect "abcdefgijklnopqrstuvwxyz".char_list()
      .count(first => sieve.may_have(weight_of("{first}ill")))
    <= 2
}
