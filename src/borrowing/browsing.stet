// Searches a base for the rectangles that a chart could copy from it.
//
// The chart has a lattice of sites. At each that isn't covered yet, the squares are looked up in
// the source's catalog, their likes are ranked, and the best few are spread. Some sites are first
// drawn at random, so that the large matches are found while there's work enough to rank thousands
// of likes.
//
// Patchwork gets a second search, whose sites are its junctions. That one also works with no base,
// and then its source is the chart itself.
import random
import ../bases { Base }
import ../chart { Chart, Grid, Thread }
import ../excerpts { all_fit }
import ../fitting { Fitter }
import ../growth { Match }
import ../junctions
import ../motley { Hasher }
import ../patterns { side }
import ../placement { Placement, Point, Rectangle, reads_only_known }
import ../plan { Plan, Price, covered, pay_in_turn }
import ../range_coder { Cost, one_bit }
import ../repeats { Repeat }
import ./catalog { Catalog }
import ./designs { Design }
import ./spreading { Lead, Spreader }

// A chart or a base with this many cells is looked at more coarsely.
const least_coarse_cells = 1 << 18
const coarse_catalog_spacing = 4
const fine_site_spacing = 3

const sites_per_draw = 16

// The lattice may fall between all of a patchwork's seams, or find each too cheap. So this many
// sites are put right on seams, which is all that a corrected chart needs.
const seam_sites = 4

// A site that's nearly all covered already, or cheap to code, isn't looked up.
const least_site_cost = 8 * one_bit

// Work is counted in cells compared. The search has some in advance, earns more for each site that
// it passes, and skips sites while it has spent more. So it's linear in the two charts' sizes.
const work_in_advance = 1 << 22
const work_in_advance_per_cell = 4
const work_per_site = 512
const work_per_patchwork_cell = 8
const work_per_like = 16

// A copy earns its design's reward for up to this many cells, until they add up to the chart.
const most_rewarded_area = 1 << 14

// A site may spend this share of the work that's left on ranking, and as much on spreading.
const shares = 16

// A site spreads this many leads, and its match gets a second look at this many of its departures.
const most_spread = 2
const most_slips_tried = 4

// A cell that's this far across and down from a site is in all of its squares.
const slip_margin = coarse_catalog_spacing - 1

// The copies are excerpts, or repeats if there was no base. `cost` estimates what the chart takes
// with them.
pub data Found { copies: List<Repeat>, cost: Cost, work: Int }

type Search {
  grid: read Grid,
  symbols: [Char],
  source: read Grid,  // This is the base, or with none the chart itself.
  unswapped: [Thread?],
  design: Design,
  plan: Plan,
  catalog: Catalog,
  hasher: Hasher,
  spreader: Spreader,
  fitter: Fitter,
  allowance: Int,
  likes_tried: Int = 0,
  rewarded_cells: Int = 0,
}

pub fn find(chart: Chart, take prices: List<Price>, base: Base) -> Found {
  claim pay_in_turn(result.copies, old prices, chart.grid.shape, base.grid.shape)
  claim all_fit(result.copies, chart.grid.shape, base.grid.shape)

  (shape, source) = (chart.grid.shape, base.grid.shape)
  unswapped = base.threads_in(chart.lettering.symbols)
  catalog_spacing = if source.area() < least_coarse_cells { 1 } else { coarse_catalog_spacing }
  listed = Catalog(base.grid, catalog_spacing)
  var search = Search(chart, prices, base.grid, unswapped, listed, :motifs)
  for part in 0..seam_sites { search.visit_seam(shape.area() * part / seam_sites) }

  // The seed is fixed, so a chart always packs to the same file.
  spacing = if shape.area() < least_coarse_cells {
    fine_site_spacing
  } else {
    max(2 * catalog_spacing, 4)
  }

  (columns, rows) = (shape.width.ceil_div(spacing), shape.height.ceil_div(spacing))
  var rng = random.new(1)
  for _ in 0..columns * rows / sites_per_draw {
    search.visit(Point { x: spacing * rng.below(columns), y: spacing * rng.below(rows) })
  }

  for y in 0..shape.height by spacing {
    for x in 0..shape.width by spacing { search.visit(Point { x, y }) }
  }

  search.finish()
}

// With no base, it searches the chart's own earlier cells.
pub fn find_patchwork(chart: Chart, take prices: List<Price>, base: read Base?) -> Found {
  claim pay_in_turn(result.copies, old prices, chart.grid.shape, base?.grid.shape)
  claim if base is some(given) {
    all_fit(result.copies, chart.grid.shape, given.grid.shape)
  } else {
    every repeat in result.copies { reads_only_known(repeat.placement, chart.grid.shape) }
  }

  source = base?.grid else chart.grid
  symbols = base?.symbols else chart.lettering.symbols
  unswapped: List<Thread?> = base?.threads_in(chart.lettering.symbols)
    else List.filled_by(symbols.size, thread => Thread(thread))
  listed = Catalog.of_junctions(source, symbols)
  var search = Search(chart, prices, base?.grid, unswapped, listed, :patchwork)
  search.visit_junctions()
  search.finish()
}

fn Search.new(
  chart: Chart,
  take prices: List<Price>,
  base: read Grid?,
  unswapped: [Thread?],
  take listed: Catalog,
  design: Design,
) -> Search {
  claim result.plan.shape == chart.grid.shape and result.plan.base == base?.shape
  claim result.plan.first_prices == old prices

  source = base else chart.grid
  Search {
    grid: chart.grid,
    symbols: chart.lettering.symbols,
    source,
    unswapped,
    design,
    plan: Plan(chart.grid.shape, prices, base?.shape),
    catalog: listed,
    hasher: Hasher(chart.grid.shape.threads),
    spreader: Spreader(base, chart.grid, unswapped, design),
    fitter: Fitter(source),
    allowance: work_in_advance
      + work_in_advance_per_cell * (chart.grid.shape.area() + source.shape.area()),
  }
}

fn Search.finish(take self) -> Found {
  claim result.copies == old @plan.chosen

  bits = @plan.chosen.sum(chosen => @rough_bits(chosen))
  cost = bits * one_bit + @plan.estimate(Rectangle.whole(@grid.shape))
  Found { cost, work: @work(), copies: @plan.chosen }
}

// This counts a repeat as an excerpt too, which may take a few more bits. The plan is exact.
fn Search.rough_bits(self, copied: Repeat) -> Int {
  excerpts.bits_of(copied, @grid.shape, @source.shape)
}

fn Search.work(self) -> Int { @spreader.cells_compared + work_per_like * @likes_tried }

fn Search.visit(edit self, site: Point) {
  @allowance += work_per_site
  reach = side + @catalog.spacing - 1
  if @plan.estimate(@square_at(site, reach)) >= least_site_cost { @look_up(site) }
}

fn Search.visit_junctions(edit self) {
  var passed = 0
  for position in junctions.all(@grid.cells, @grid.shape) {
    @allowance += work_per_patchwork_cell * (position - replace(edit passed, position))
    if @plan.prices[position] != covered {
      @look_up(junctions.square_around(position, @grid.shape))
    }
  }
}

// Visits the first cell from that position on that differs from the next one across or down. It
// says little, so only a match of half the chart is trusted.
fn Search.visit_seam(edit self, start: Int) {
  (cells, width) = (@grid.cells[..], @grid.shape.width)
  for at in start..cells.size - width {
    if cells[at] != cells[at + width] or (cells[at] != cells[at + 1] and (at + 1) % width != 0) {
      if @plan.prices[at] != covered { @look_up(Point.of_index(at, @grid.shape), cells.size / 2) }
      return
    }
  }
}

fn Search.look_up(edit self, site: Point, least_area: Int = 0) {
  share = (@allowance - @work()) / shares
  if share <= 0 { return }

  var best = @best_match(site, share) else return
  if best.placement.target.area() < least_area { return }

  // Most matches can't even pay for their position, and there's no need to fit those.
  bare = Repeat { placement: best.placement }
  if best.gain <= @rough_bits(bare) * one_bit { return }

  var fitted = @fit(best)
  for other_site in @second_looks(fitted) {
    if best.placement.target.area() > share or @is_exact(best) { break }
    if @best_match(other_site, share) is some(found) and found.gain > best.gain {
      (best, fitted) = (found, @fit(found))
    }
  }

  if @plan.offer(fitted) {
    cells = min(
      min(best.placement.target.area(), most_rewarded_area),
      @grid.shape.area() - @rewarded_cells,
    )
    @rewarded_cells += cells
    @allowance += @design.reward * cells
  }
}

fn Search.fit(edit self, found: Match) -> Repeat {
  @fitter.fit_excerpt(@source, @unswapped, @grid, found.placement)
}

// Whether it needs no swaps or departures, so the same block elsewhere in the base can't do better.
fn Search.is_exact(self, found: Match) -> Bool {
  found.gain == @plan.estimate(found.placement.target)
}

// The base may have the very block that was moved, and a square with one of its slips leads only
// there. Failing that, another site has other likes.
fn Search.second_looks(self, excerpt: Repeat) -> List<Point> {
  if not @design.looks_again { return [] }

  target = excerpt.placement.target
  var offsets = List<Int>()
  for k in 0..min(excerpt.departures.size, most_slips_tried) {
    offsets.push(excerpt.departures[k].offset)
  }

  offsets.push(target.height() / 2 * target.width() + target.width() / 2)
  offsets.map(offset => Point {
    x: target.left + max(offset % target.width() - slip_margin, 0),
    y: target.top + max(offset / target.width() - slip_margin, 0),
  })
}

fn Search.best_match(edit self, site: Point, share: Int) -> Match? {
  leads = @ranked_leads(site, share)
  limit = @work() + share
  var best: Match? = none
  for lead in leads.first_items(most_spread) {
    found = @spreader.spread(@plan.prices, lead.seed) else continue
    if found.gain > (best?.gain else Int.min_value()) { best = found }
    if @work() > limit or @is_exact(found) { break }
  }

  best
}

// It's cut short at the chart's edges.
fn Search.square_at(self, corner: Point, length: Int) -> Rectangle {
  Rectangle.at(
    corner,
    min(length, @grid.shape.width - corner.x),
    min(length, @grid.shape.height - corner.y),
  )
}

// Returns the site's leads that have nearly the most promise. They're often one block in several
// colors, so those with the fewest swaps come first.
fn Search.ranked_leads(edit self, site: Point, share: Int) -> List<Lead> {
  // A corrected chart is in the same place as before, even if it's too narrow or plain for the
  // catalog.
  same_place = Placement(@square_at(site, side), :upright, site)
  prices = @plan.prices[..]
  edit spreader = @spreader
  var leads = List<Lead>(), likes_tried = 0
  if spreader.rank(prices, same_place) is some(lead) { leads.push(lead) }

  // Whatever the match, one of these squares comes from the catalog's lattice.
  spacing = @catalog.spacing
  for y in site.y..min(site.y + spacing, @grid.shape.height - side + 1) {
    for x in site.x..min(site.x + spacing, @grid.shape.width - side + 1) {
      limit = spreader.cells_compared + work_per_like * likes_tried + share / spacing.pow(2)
      corner = Point { x, y }
      tags = @catalog.tags_for(@grid, @symbols, corner, edit @hasher) else continue
      @catalog.for_each_like(corner, tags, like => {
        likes_tried += 1
        if like is some(seed) and spreader.rank(prices, seed) is some(lead) { leads.push(lead) }

        spreader.cells_compared + work_per_like * likes_tried < limit
      })
    }
  }

  @likes_tried += likes_tried
  most = leads.max_by(lead => lead.promise)?.promise else return leads
  leads.retain(lead => lead.promise >= most - most.abs() / 4)
  leads.sort_by(lead => (lead.swaps, -lead.promise))
  leads
}
