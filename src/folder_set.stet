// A set of folders' numbers that's cheap to copy, even if the copy is then added to.

const word_bits = 64

// The lowest numbers are bits of `word`. The rest are halved, and dealt in turn to two other sets,
// which copies share. So a number's depth grows as its logarithm, whatever else is in the set.
pub type FolderSet {
  word: u64 = 0,
  even: Frozen<FolderSet>? = none,
  odd: Frozen<FolderSet>? = none,
}

pub fn FolderSet.new() -> FolderSet {
  claim every number: Size { not result.has(number) }

  FolderSet {}
}

pub fn FolderSet.has(self, number: Size) -> Bool {
  decreases number

  if number < word_bits { return ((@word >> number) & 1) == 1 }
  rest = (if number % 2 == 0 { @even } else { @odd }) else return false
  rest.value.has((number - word_bits) / 2)
}

pub fn FolderSet.add(edit self, number: Size) {
  claim every other: Size { @has(other) == (other == number or (old self).has(other)) }

  if not @has(number) { self = @plus(number) }
}

fn FolderSet.plus(self, number: Size) -> FolderSet {
  claim every other: Size { result.has(other) == (other == number or @has(other)) }
  decreases number

  if number < word_bits {
    return FolderSet { ..self, word: @word | (u64(1) <<% number) }
  }

  rest = (if number % 2 == 0 { @even } else { @odd })?.value else FolderSet {}
  more = Frozen.of(rest.plus((number - word_bits) / 2))
  if number % 2 == 0 { FolderSet { ..self, even: more } } else { FolderSet { ..self, odd: more } }
}
