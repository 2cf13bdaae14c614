// The odds and weights that a chart's uncovered cells are coded by, which are counted beforehand.
import masks
import parallel
import random
import cpu/simd512
import cursor/bits { Reader }
import ../fields { Pen, Unreadable }
import ../range_coder { Cost }
import ./guesses { Guesser, all_alike, first_contexts, guess_count, later_contexts }
import ./layout { Layout, Place }
import ./lookup { Vector }
import ./odds { Score, Tree, certain }
import ./spelling { Miss, Speller, Tables }
import ./wavefront { Lanes, Window, has_lane }

// A first guess's chance is out of `certain`, and a later one's is out of 256.
pub data Model { first: List<u32>, later: [Vector; guess_count - 1], speller: Speller }
  where first.size == first_contexts

// Reads whole bytes.
pub fn read(edit reader: Reader, threads: u8) -> Model fails Unreadable {
  var first = List.filled(first_contexts, u32(0))
  var later = [[u8(0); later_contexts]; guess_count - 1]
  odds.read(edit reader, edit first)
  for edit chances in later {
    var exact = [u32(0); later_contexts]
    odds.read(edit reader, edit exact)
    for k, chance in exact { chances[k] = u8(chance * 256 / certain) }
  }

  speller = spelling.read(edit reader, threads)
  if reader.align() != 0 { fail Unreadable.malformed }
  Model { first, later, speller }
}

// `bytes` are for `read`. `cost` estimates that of the cells, and errs on the low side.
pub data Survey { bytes: List<u8>, cost: Cost }

const surveyors = 4

// Counts evenly scattered windows that have about `steps` busy steps, or all if there aren't many
// more.
pub fn survey(cells: [u8], layout: Layout, steps: Int) -> Survey {
  sampling = max(layout.busy_steps() / steps, 1)
  all = List.filled_by(layout.band_count(), band => layout.places_in(band)).flatten()
  places = sample_of(all, sampling)
  bounds = layout.cell_bounds()
  threads = layout.shape.threads
  var tallies = parallel.filled_by(surveyors, part => {
    var tally = Tally.new(threads), window = Window()
    for k in part..places.size by surveyors {
      place = places[k]
      layout.load(edit window, cells[bounds[place.band]..bounds[place.band + 1]], place, true)
      tally.count(window)
    }

    tally
  })

  misses = List.filled_by(surveyors, part => tallies[part].misses.take())
  (trees, tables) = parallel.both_complete(
    () => trees_for(edit tallies, sampling),
    () => parallel.filled_by(
      threads,
      first => Tables(misses.flat_map(part => part[first]), threads, sampling),
    ),
  )

  var pen = Pen.new()
  for tree in trees { tree.write(edit pen) }
  for each_first in tables { each_first.write(edit pen) }
  cost = trees.sum(tree => tree.cost) + tables.sum(each_first => each_first.cost)
  Survey { bytes: pen.finish(), cost: cost * sampling }
}

// Picks one from each run of `sampling` places. Any regular choice would keep to a few columns at
// some widths. The seed is fixed, so a chart always packs to the same file.
fn sample_of(places: [Place], sampling: Int) -> List<Place> {
  var rng = random.new(1)
  places.chunks(sampling).map(group => group[rng.below(group.size)])
}

// `scores` has the first guess's contexts, and then each later one's. `misses` is by first guess.
type Tally { scores: List<Score>, misses: List<List<Miss>> }

const score_count = first_contexts + (guess_count - 1) * later_contexts

fn Tally.new(threads: Size) -> Tally {
  Tally {
    scores: List.filled(score_count, [u32(0); 2]),
    misses: List.filled(threads, List<Miss>()),
  }
}

simd fn trees_for(edit tallies: [Tally], sampling: Int) -> List<Tree> {
  var scores = tallies[0].scores.take()
  for tally in tallies[1..] {
    for k, [wrong, right] in tally.scores {
      scores[k] = [scores[k][0] + wrong, scores[k][1] + right]
    }
  }

  [Tree(scores[..first_contexts], sampling)]
    + scores[first_contexts..].chunks(later_contexts).map(later => Tree(later, sampling))
}

simd fn Tally.count(edit self, window: Window) {
  simd512.enable()
  edit scores = @scores[..score_count]
  for step, active in window.active {
    if active == 0 { continue }
    threads = window.neighbor(step, 0, 0)
    var guesser = Guesser(window, step)
    first = guesser.first
    var asked = active & masks.bitmask_x64(k => threads[k] != first[k])
    if asked | (active & guesser.varied_lanes()) == 0 {
      scores[all_alike][1] += u32(active.count_ones())
      continue
    }

    second = guesser.next(1)
    contexts = guesser.first_contexts(second)
    plain = active & ~asked & masks.bitmask_x64(k => contexts[k] == all_alike)
    scores[all_alike][1] += u32(plain.count_ones())
    for_each_lane(active & ~plain, k => { scores[contexts[k]][Int(not has_lane(asked, k))] += 1 })

    for number in 1..guess_count {
      if asked == 0 { break }
      guess = if number == 1 { second } else { guesser.next(number) }
      wrong = masks.bitmask_x64(k => threads[k] != guess.threads[k])
      start = first_contexts + (number - 1) * later_contexts
      for_each_lane(asked & masks.bitmask_x64(k => guess.threads[k] != first[k]), k => {
        scores[start + guess.contexts[k]][Int(not has_lane(wrong, k))] += 1
      })

      asked &= wrong
    }

    for_each_lane(asked, k => {
      @misses[first[k]].push(Miss { second_guess: second.threads[k], thread: threads[k] })
    })
  }
}

pub inline fn for_each_lane<E>(set: Lanes, visit: fn(masks.Lane64) fails E) {
  var left = set
  while left != 0 {
    visit(left.trailing_zeros())
    left &= left - 1
  }
}
