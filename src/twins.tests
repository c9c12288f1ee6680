import random
import ./links { Links }
import ./samples

type KeptCount = Int where 1 <= it <= 6

test "a setting's twins are all those with its target" (seed: u32, kept_count: KeptCount) {
  var rng = random.new(seed)
  (start, kept) = samples.start_and_kept(edit rng, 6, kept_count)
  twins = Twins.find(start, kept, Int.max_value()) else panic("six dots have few matches")

  var by_target = Map<Links, List<Dials>>()
  State(start.links).each_setting(start.dots, 0, state => {
    by_target.get_or_insert(Network(kept, state.links).links, []).push(state.frame.dials)
  })

  for _, settings in by_target {
    var found = List<Dials>()
    _ = twins.any(settings[rng.below(settings.size)], twin => {
      found.push(twin)
      false
    })

    expect found.sorted() == settings.sorted()
  }
}

test "it gives up on too many slices or too many matches" {
  expect Twins.find(Network(0xffff), 0b111, Int.max_value()) is none
  expect Twins.find(Network(0b111), 0b111, 7) is none
  expect Twins.find(Network(0b111), 0b111, 8) is not none
}
