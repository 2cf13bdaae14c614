import sim

fn any_shares() -> Shares {
  var shares = Shares { lows: [0; lanes], widths: [0; lanes] }
  for k in 0..lanes {
    width = sim.one_of([1, 2, 3, certain - 1, certain, 1 + Sim.below(certain)])
    (shares.lows[k], shares.widths[k]) = (u16(Sim.below(certain - width + 1)), u16(width))
  }

  shares
}

fn share_in(shares: Shares, lane: Int) -> Share {
  Share { low: shares.lows[lane], width: shares.widths[lane] }
}

test "dividing by floats gives what dividing integers does" (_run: u8) {
  shares = any_shares()
  var fast = Encoder()
  for k, width in shares.widths {
    multiple = width * sim.one_of([1 << 17, Sim.below(1 << 17)])
    state = sim.one_of([multiple - 1, multiple, multiple + 1, Sim.below(1 << 32)])
    fast.states[k] = u32(state.clamp(least_state, u32.max_value()))
  }

  var plain = copy fast
  fast.put_all(shares)
  for lane in reverse 0..lanes { plain.put(lane, share_in(shares, lane)) }
  expect fast.finish() == plain.finish()
}

test "the outcomes come back, all at once or a lane at a time" (count: u8) {
  steps = List.filled_by(count % 8, _ => any_shares())
  var encoder = Encoder()
  for shares in reverse steps { encoder.put_all(shares) }
  bytes = encoder.finish()

  var decoder = Decoder(bytes)
  for step, shares in steps {
    slots = decoder.slots()
    for k, slot in slots { expect 0 <= Int(slot) - shares.lows[k] < shares.widths[k] }
    if step % 2 == 0 {
      decoder.pass_all(slots, shares)
    } else {
      for lane in 0..lanes { decoder.pass(lane, share_in(shares, lane)) }
    }
  }

  expect decoder.is_at_end()
}

test "a stream that's too long or too short is noticed" {
  bytes = Encoder().finish()
  expect not Decoder(bytes + [0]).is_at_end()
  expect Decoder(bytes[1..]) fails :malformed
}
