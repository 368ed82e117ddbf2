// Lays out one page's pieces along a line of time, with a window as long as the limit.
import ./assembly { Limit }
import ./capture { Capture }
import ./plan { Plan }
import ./site { Files }

// A stray is outside the window. Its twin is an identical copy from around the page's own time.
pub data Lane {
  key address: Text,
  kept: Capture?,
  spares: List<Capture>,
  is_stray: Bool,
  twin: Capture?,
}

// The line runs from `first` to `last`, and the window from `opens` to `closes`.
pub data Timeline { lanes: List<Lane>, opens: Moment, closes: Moment, first: Moment, last: Moment }

pub fn of(page: Str, files: Files, plan: Plan, limit: Limit) -> Timeline? {
  pieces = (try plan.pages.get(page)).pieces
  page_time = try assembly.time_of(page, plan.outcomes)
  times = pieces.filter_map(piece => assembly.time_of(piece, plan.outcomes))
  opens = best_opening(page_time, times, limit)
  closes = opens + limit

  lanes = pieces.map(address => {
    kept = plan.outcomes[address].kept_copy()
    spares = files[address].filter(it => kept != it and it.health is :good | :suspect(_))
    is_stray = kept is some(piece) and not opens <= piece.entry.time <= closes
    twin = copy spares.first_where(it => {
      is_stray
        and kept?.content == it.content
        and page_time - limit <= it.entry.time <= page_time + limit
    })

    Lane { address, kept, spares, is_stray, twin }
  })

  shown = times + lanes.flat_map(lane => lane.spares.map(it => it.entry.time)) + [opens, closes]
  Timeline { lanes, opens, closes, first: try shown.min(), last: try shown.max() }
}

// The window holds the page and as many of its pieces as it can, and is centered on those.
fn best_opening(page_time: Moment, times: [Moment], limit: Limit) -> Moment {
  start = times
      .filter(time => page_time - limit <= time <= page_time)
      .max_by(from => times.count(time => from <= time <= from + limit))
    else page_time
  end = times.filter(time => time <= start + limit).max() else start
  start - (limit - (end - start)) / 2
}

// How far along the line a moment is.
pub fn Timeline.percent(self, moment: Moment) -> F64 {
  100.0 * F64((moment - @first).ms()) / F64(max((@last - @first).ms(), 1))
}
