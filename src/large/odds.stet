// How often a guess is right in each context. The packer counts that, and the file holds it.
//
// Contexts that share their first bits share a level, unless telling them apart pays for itself.
// So the levels are the leaves of a binary tree, which is written from the root, lower half first.
import cursor/bits { Reader }
import ../fields { Pen, Unreadable, read_fixed }
import ../range_coder { Cost, one_bit }

// A chance is out of this.
pub const certain = 1 << 15

const level_bits = 6
const levels = 1 << level_bits

// The levels follow 3t^2 - 2t^3, so they're closest together where a guess is nearly sure.
const chances: List<u16> = List.filled_by(levels, level => {
  t = 2 * level + 1
  u16(t * t * (6 * levels - 2 * t) * certain / (2 * levels).pow(3))
})

// What a right guess costs at each level, in 256ths of a Cost. The levels are symmetric.
const fine_costs: List<u32> = chances.map(chance => {
  information = (F64(certain) / F64(chance)).log2()
  u32((information * F64(256 * one_bit)).round().to_int() else panic("a cost is at most 15 bits"))
})

const share_steps = 2048

// The best level for each share of right guesses.
const best_levels: List<u8> = List.filled_by(share_steps + 1, right => {
  costs = List.filled_by(
    levels,
    level => right * fine_costs[level] + (share_steps - right) * fine_costs[levels - 1 - level],
  )
  u8(costs.find_min_by(cost => cost) else panic("there are levels"))
})

// The number of wrong guesses, and then of right ones.
pub type Score = [u32; 2]

// Each node is a level, or else `fork`.
pub type Tree { nodes: List<u8> = [], pub readonly cost: Cost = 0 }

const fork: u8 = levels

// The scores are for one in `sampling` of the stitches, and so is the tree's cost.
pub fn Tree.new(scores: [Score], sampling: Int) -> Tree {
  require scores.size.is_power_of_two(), sampling >= 1

  // A sample flatters each new leaf by about a bit and a half.
  leaf_cost = (level_bits + 2) * one_bit / sampling + Int(sampling > 1) * 3 * one_bit / 2
  var nodes = List<u8>()
  (_, _, cost) = grow(scores, leaf_cost, edit nodes)
  Tree { cost: cost - leaf_cost * nodes.count(node => node != fork), nodes }
}

// Adds the best tree for the scores. Returns their totals, and the cost of the guesses and leaves.
fn grow(scores: [Score], leaf_cost: Cost, edit nodes: List<u8>) -> (u32, u32, Cost) {
  start = nodes.size
  var wrong = scores[0][0], right = scores[0][1], forked_cost = Int.max_value()
  if scores.size > 1 and is_too_rare(scores) {
    (wrong, right) = (u32(scores.sum(score => score[0])), u32(scores.sum(score => score[1])))
  } else if scores.size > 1 {
    nodes.push(fork)
    low = grow(scores[..scores.size / 2], leaf_cost, edit nodes)
    high = grow(scores[scores.size / 2..], leaf_cost, edit nodes)
    (wrong, right, forked_cost) = (low.0 + high.0, low.1 + high.1, low.2 + high.2)
  }

  level = if right == 0 { 0 } else { best_levels[Int(right) * share_steps / (wrong + right)] }
  cost =
    leaf_cost + (Int(right) * fine_costs[level] + Int(wrong) * fine_costs[levels - 1 - level]) / 256
  if cost > forked_cost { return (wrong, right, forked_cost) }

  nodes.truncate(start)
  nodes.push(level)
  (wrong, right, cost)
}

// Most contexts are hardly ever met, and it's a waste of time to try telling those apart.
inline fn is_too_rare(scores: [Score]) -> Bool {
  if scores.size != 256 and scores.size != 16 and scores.size != 4 { return false }

  var met = 0
  for [wrong, right] in scores { met += Int(wrong) + right }
  met < least_to_fork
}

const least_to_fork = 12

pub fn Tree.write(self, edit pen: Pen) {
  for node in @nodes {
    if node == fork { pen.put_fixed(1, 1) } else { pen.put_fixed(node, 1 + level_bits) }
  }
}

// Reads a tree, and gives each context its chance.
pub fn read(edit reader: Reader, edit contexts: [u32]) fails Unreadable {
  if read_fixed(edit reader, 1) == 0 {
    contexts.fill(chances[read_fixed(edit reader, level_bits)])
    return
  }

  if contexts.size <= 1 { fail Unreadable.malformed }
  half = contexts.size / 2
  read(edit reader, edit contexts[..half])
  read(edit reader, edit contexts[half..])
}
