// The top of the workbench: the merge at a glance, and the settings that shape it.
import ../rules/capture { Side }
import ../rules/decisions { Amount, Unit }
import ../rules/propose { Era }
import ../workspace
import ./quilt { Quilt }
import ./whereabouts { Whereabouts }

pub view Overview() {
  live unread_lines =
    workspace.inventory_of(:a).problems.size + workspace.inventory_of(:b).problems.size
  live has_overlap =
    workspace.files.any((_, copies) => Side.all.all(side => copies.any(it => it.side == side)))

  <section class="overview panel">
    <div class="top">
      <h1>
        if workspace.crawls.places.host.is_empty() {
          "Your site"
        } else {
          {workspace.crawls.places.host}
        }
      </h1>
      <Figures/>
    </div>
    <Quilt/>
    <Settings/>
    <Whereabouts/>
    if @unread_lines > 0 {
      <p class="unread">
        "{@unread_lines.with_noun("line", "lines")} of the inventories couldn't be read. "
        "Open Inventories to see why."
      </p>
    }
    if not @has_overlap {
      <p class="no-overlap">
        "The two crawls have no address in common. Are they of the same site, under the same name?"
      </p>
    }
  </section>
}

view Figures() {
  live plan = workspace.plan
  live unchecked = @plan.pages.count((page, _) => @plan.is_unchecked(page))

  <dl>
    <div>
      <dt>"Kept"</dt>
      <dd>
        <b>{@plan.kept.size.with_commas()}</b>
        " ({@plan.kept_from(:a).with_commas()} from A, {@plan.kept_from(:b).with_commas()} from B)"
      </dd>
    </div>
    <div>
      <dt>"Holes"</dt>
      <dd>
        <b>{@plan.holes.size.with_commas()}</b>
        " of {workspace.files.size.with_noun("address", "addresses")}"
      </dd>
    </div>
    <div class.mixed={not workspace.mixed_pages.is_empty()}>
      <dt>"Mixed"</dt>
      <dd>
        <b>{workspace.mixed_pages.size.with_commas()}</b>
        " of {@plan.pages.size.with_noun("page", "pages")}"
      </dd>
    </div>
    if @unchecked > 0 {
      <div>
        <dt>"Unchecked"</dt>
        <dd>
          <b>{@unchecked.with_commas()}</b>
          " of {@plan.pages.size.with_noun("page", "pages")}"
        </dd>
      </div>
    }
  </dl>
}

view Settings() {
  fn set_amount(amount: Amount) { workspace.decide(it => it.amount = amount) }
  fn set_unit(unit: Unit) { workspace.decide(it => it.unit = unit) }
  fn set_era(era: Era) { workspace.decide(it => it.era = era) }

  <div class="settings">
    <span>
      "A page is mixed if its pieces are more than"
      <input
        aria-label="Limit"
        inputmode="numeric"
        value={workspace.decided.amount}
        on.change={set_amount(value)}
      />
      <select
        aria-label="Unit of the limit"
        value={workspace.decided.unit}
        on.change={set_unit(value)}
      >
        for unit in Unit.all { <option value={unit.name}>{unit.name}</option> }
      </select>
      "apart."
    </span>
    <span>
      "Where either copy would do, keep"
      <select aria-label="Preferred copy" value={workspace.decided.era} on.change={set_era(value)}>
        for era in Era.all { <option value={era.name}>"the {era.name} one"</option> }
      </select>
    </span>
  </div>
}
