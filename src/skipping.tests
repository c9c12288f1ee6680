test "a pick draws twice" (seed: u64, sizes: List<u16>, count: u32) {
  var picking = random.new(seed), skipping = random.new(seed)
  _ = picking.weighted(sizes.map(size => F64(size)) + [1.0])
  _ = picking.below(Int(count) + 1)
  if skip_pick(edit skipping, Int(count) + 1) { expect picking.next() == skipping.next() }
}

// These draws are at or near a fraction of 2^64, so a multiple of them is close to 0.
test "a draw that could be rejected is noticed" (top: u8, bottom: u8, nudge: u8, most: u8) {
  draw = u64.wrap((i128(top) << 64) / (i128(bottom) + 1) + i128(nudge % 4))
  for n in 1..=Int(most) {
    if draw *% u64(n) < u64(n) { expect could_be_redrawn(draw, most) }
  }

  expect not could_be_redrawn(0x9e37_79b9_7f4a_7c15, 20_000_000)
}
