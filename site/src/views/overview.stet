// The top of the workbench: the merge at a glance, and the settings that shape it.
import time { Date }
import ../rules/capture { Side }
import ../rules/propose { Era }
import ../rules/settings { Amount, Unit }
import ../workspace
import ./quilt { Quilt }
import ./whereabouts { Whereabouts }

pub view Overview() {
  live unread_lines =
    workspace.inventory_of(:a).problems.size + workspace.inventory_of(:b).problems.size
  live has_overlap =
    workspace.files.any((_, copies) => Side.all.all(side => copies.any(it => it.side == side)))

  <section class="overview panel">
    <div class="top">
      <h1>
        if workspace.crawls.places.host.is_empty() {
          "Your site"
        } else {
          {workspace.crawls.places.host}
        }
      </h1>
      <Figures/>
    </div>
    <Quilt/>
    <Settings/>
    <Whereabouts/>
    if @unread_lines > 0 {
      <p class="unread">
        "{@unread_lines.with_noun("line", "lines")} of the inventories couldn't be read. "
        "Open Inventories to see why."
      </p>
    }
    if not @has_overlap {
      <p class="no-overlap">
        "The two crawls have no address in common. Are they of the same site, under the same name?"
      </p>
    }
  </section>
}

view Figures() {
  live plan = workspace.plan
  live unchecked = @plan.pages.count((page, _) => @plan.is_unchecked(page))

  <dl>
    <div>
      <dt>"Kept"</dt>
      <dd>
        <b>{@plan.kept.size.with_commas()}</b>
        " ({@plan.kept_from(:a).with_commas()} from A, {@plan.kept_from(:b).with_commas()} from B)"
      </dd>
    </div>
    <div>
      <dt>"Holes"</dt>
      <dd>
        <b>{@plan.holes.size.with_commas()}</b>
        " of {workspace.files.size.with_noun("address", "addresses")}"
      </dd>
    </div>
    <div class.mixed={not workspace.mixed_pages.is_empty()}>
      <dt>"Mixed"</dt>
      <dd>
        <b>{workspace.mixed_pages.size.with_commas()}</b>
        " of {@plan.pages.size.with_noun("page", "pages")}"
      </dd>
    </div>
    if @unchecked > 0 {
      <div>
        <dt>"Unchecked"</dt>
        <dd>
          <b>{@unchecked.with_commas()}</b>
          " of {@plan.pages.size.with_noun("page", "pages")}"
        </dd>
      </div>
    }
  </dl>
}

view Settings() {
  fn set_amount(amount: Amount) { workspace.decide(it => it.settings.amount = amount) }
  fn set_unit(unit: Unit) { workspace.decide(it => it.settings.unit = unit) }
  fn set_era(era: Era) { workspace.decide(it => it.settings.era = era) }

  <div class="settings">
    <span>
      "A page is mixed if its pieces are more than"
      <input
        aria-label="Limit"
        inputmode="numeric"
        value={workspace.settings.amount}
        on.change={set_amount(value)}
      />
      <select
        aria-label="Unit of the limit"
        value={workspace.settings.unit}
        on.change={set_unit(value)}
      >
        for unit in Unit.all { <option value={unit.name}>{unit.name}</option> }
      </select>
      "apart."
    </span>
    <span>
      "Where either copy would do, keep"
      <select aria-label="Preferred copy" value={workspace.settings.era} on.change={set_era(value)}>
        for era in Era.all { <option value={era.name}>"the {era.name} one"</option> }
      </select>
    </span>
    <LastDay/>
  </div>
}

view LastDay() {
  live late = Side.all.map(side => workspace.crawls.count_late(side))

  fn set_last_day(day: Date?) { workspace.decide(it => it.settings.last_day = day) }

  // A date picker would apply each year on the way to 2006, and take half a date for a blank.
  <span class="last-day">
    "Ignore captures after"
    <input
      aria-label="Ignore captures after"
      placeholder="YYYY-MM-DD"
      value={workspace.settings.last_day}
      on.change={set_last_day(value)}
    />
    if workspace.settings.last_day is not none {
      <span class="late muted" role="status">
        "{@late[0].with_noun("capture", "captures")} of A and {@late[1].with_commas()} of B are late."
      </span>
    }
  </span>
}
