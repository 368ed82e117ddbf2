// All that's known of work that earlier builds of the page saved. It has today's form, but its
// addresses were spelled by other rules, and it has no record of the site's name.
import ./address as addresses
import ./capture { Crawls }
import ./decisions { Decisions }
import ./refiling { Change }
import ./saved_work { SavedWork }
import ./verdict_refiling

// It has to be saved afresh before an inventory is edited, since that may change the site's name.
pub fn needs_saving(saved: SavedWork) -> Bool { saved.site_name is none and not saved.is_blank() }

// An address's punctuation may have been escaped another way.
pub fn respelled(key: Str) -> Text { addresses.respell(key) }

// Brings up to date decisions whose name for the site wasn't recorded, and is taken to be today's.
pub fn caught_up(decided: Decisions, crawls: Crawls) -> Decisions {
  change = Change { was: crawls.places, now: crawls.places, as_read: with_fragment }

  // The name may have been another, so the same path on any host will do.
  filed = refiling.refiled_by(decided.filed, crawls.captures, change, (slot, copies) => {
    as_before = change.same_address(slot)
    is_there = copies.any(it => it.address == as_before.key())
    if is_there { as_before } else { refiling.at_a_namesake(slot, copies, change) }
  })

  verdicts = verdict_refiling.refiled(decided.verdicts, crawls.captures, change)
  Decisions { ..decided, filed, verdicts }
}

// Every "#" used to begin a fragment, even in a listing of a folder.
fn with_fragment(written: Str) -> Text { written }
