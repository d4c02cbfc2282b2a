// Finds which sentences of an edited testimony were there before.

// Where each sentence stands, which is several places for one that's repeated.
fn places_in(sentences: [Text]) -> Map<Text, List<Int>> {
  var places = Map<Text, List<Int>>()
  for index, sentence in sentences { places.get_or_insert(sentence, []).push(index) }
  places
}

data Matching { sources: List<Int?>, taken: Set<Int> = Set() }

fn Matching.pair(edit self, index: Int, source: Int) {
  if @sources[index] is not none or @taken.has(source) { return }
  @sources[index] = source
  @taken.add(source)
}

// For each later sentence, the place of the earlier one that it is. One that's repeated, such as
// "We agreed.", is told from its twins by its neighbours, and only failing that by its order.
pub fn sources_of(later: [Text], earlier: [Text]) -> List<Int?> {
  (later_places, earlier_places) = (places_in(later), places_in(earlier))
  var matching = Matching { sources: List<Int?>.filled(later.size, none) }
  for sentence, places in later_places {
    if places is [index] and earlier_places.get(sentence) is some([source]) {
      matching.pair(index, source)
    }
  }

  for index in 1..later.size {
    previous = matching.sources[index - 1] else continue
    if earlier.get(previous + 1) == later[index] { matching.pair(index, previous + 1) }
  }

  for index in reverse 0..later.size - 1 {
    next = matching.sources[index + 1] else continue
    if earlier.get(next - 1) == later[index] { matching.pair(index, next - 1) }
  }

  for index, sentence in later {
    twins = earlier_places.get(sentence) else continue
    for source in twins { matching.pair(index, source) }
  }

  matching.sources
}

// Gives each sentence that has no source its `second` choice, unless another sentence has that.
pub fn filled_in(sources: [Int?], second: [Int?]) -> List<Int?> {
  var matching = Matching { sources: sources.list(), taken: Set.of(sources.filter_map(it => it)) }
  for index, choice in second {
    if choice is some(source) { matching.pair(index, source) }
  }

  matching.sources
}
