// What the searches charge a match as it grows, before its exact description is known.
import ./chart { Shape }
import ./range_coder { Cost, one_bit }

// A departure's position usually takes about this many bits.
const departure_position_bits = 10

// `source` is the shape of the chart that's copied from.
pub fn swap_cost(source: Shape, shape: Shape) -> Cost {
  (source.thread_bits() + shape.thread_bits() + 1) * one_bit
}

pub fn departure_cost(shape: Shape) -> Cost {
  (shape.thread_bits() + departure_position_bits) * one_bit
}
