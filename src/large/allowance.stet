// The work that a large chart's search may yet do, counted in tiles compared.
//
// Lookups stop while it's spent, so the search is linear even if every square looks like every
// other. Work comes only from a number of cells, and nothing else here adds to the total.

const cells_per_work = 16
const cells_per_common_work = 256

// Matches earn more work, but only out of a reserve, so no chart can feed the search for ever.
const reserve_per_cell = 2

// Lookups of common patterns also need `common`, and so stop much sooner.
pub type Allowance { pub readonly any: Int, pub readonly common: Int, reserve: Int }
  claim @reserve >= 0

  // No part of a chart leaves a debt that bars the rest from looking up its common patterns.
  claim @common >= 0

// All the work that could ever come of it.
spec fn Allowance.total(self) -> Int { @any + @reserve }

pub fn Allowance.for_cells(cells: Size) -> Allowance {
  claim result.total() == cells / 16

  Allowance { any: cells / cells_per_work, common: cells / cells_per_common_work, reserve: 0 }
}

pub fn Allowance.reserve_for(cells: Size) -> Allowance {
  claim result.total() == 2 * cells

  Allowance { any: 0, common: 0, reserve: cells * reserve_per_cell }
}

pub fn Allowance.spend(edit self, work: Size) {
  claim @total() == (old self).total() - work

  @any -= work
  @common = max(@common - work, 0)
}

pub fn Allowance.earn(edit self, work: Size) {
  claim @total() == (old self).total()
  claim @any == old @any + min(work, old @reserve)

  earned = min(work, @reserve)
  @reserve -= earned
  @any += earned
  @common += earned
}

pub fn Allowance.add(edit self, more: Allowance) {
  claim @total() == (old self).total() + more.total()

  @any += more.any
  @common += more.common
  @reserve += more.reserve
}

// Takes out one of that many equal shares. A debt is shared too.
pub fn Allowance.take_share(edit self, shares: Int) -> Allowance {
  require shares >= 1
  claim @total() + result.total() == (old self).total()

  share = Allowance { any: @any / shares, common: @common / shares, reserve: @reserve / shares }
  @any -= share.any
  @common -= share.common
  @reserve -= share.reserve
  share
}
