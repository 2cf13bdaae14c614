// The two kinds of design that browsing.stet searches for, and how it treats each.
import ../chart { max_cells }
import ../range_coder { Cost, one_bit }

// A ray ends after `most_idle_steps` over plain ground, and a bold match needs `least_bold_gain` to
// be worth its longer description. But patchwork is all plain ground, in patches of any size.
//
// Each copied cell earns the search a `reward` of more work, since the source is likely to have
// other motifs. Patchwork needs no more, and checked ground would waste it.
//
// A motif's match gets a second look from other sites. In patchwork, those wouldn't be junctions.
pub table Design | most_idle_steps: Int | least_bold_gain: Cost | reward: Int | looks_again: Bool {
  motifs         | 8                    | 4 * one_bit           | 32          | true
  patchwork      | max_cells            | 0                     | 0           | false
}
