// One address with all its copies, where the volunteer can overrule the proposal.
import icons { Icon }
import locale
import widgets/dialog
import ../navigation
import ../rules/capture { Capture }
import ../rules/forecast
import ../rules/merge
import ../words
import ../workspace
import ./marks { FileLinks, HealthBadge, PageBadges, SideMark }

// Each forecast makes the whole plan again, so an address with many copies goes without.
const most_forecasts = 6

pub view FileDialog(address: Str) {
  <dialog.Dialog
    class="file-dialog"
    aria-label="Copies of {address}"
    on.close={navigation.close_file()}
  >
    <button class="ghost icon close" aria-label="Close" on.click={navigation.close_file()}>
      <Icon name={icons.x}/>
    </button>
    <FileCase address={address} key={address}/>
  </dialog.Dialog>
}

// `children` go between the heading and the copies. With `takes_focus`, Enter accepts the proposal.
pub view FileCase(address: Str, takes_focus: Bool = false, children: view(), on.settle) {
  live copies = workspace.files.get(address) else []
  live offered = @copies.filter(it => not it.is_late())
  live choice = workspace.choices.get(address)
  live is_settled = merge.is_settled(@copies, @choice)
  live users = workspace.plan.pages_using(address)
  live kept = workspace.plan.outcomes.get(address)?.kept_copy()

  // A hole is left in the name of a copy that will still be here if the places change.
  live standing_copy = @copies.first_where(it => not it.is_moved()) else @copies.first()

  fn settle(chosen: merge.Choice, click: PointerEvent) {
    if is_repeat(click) { return }
    workspace.choose(address, chosen)
    on.settle()
  }

  <div class="case" tabindex="-1">
    <hgroup>
      <h2 class="address">{address}</h2>
      <p class="standing">
        if @kept is some(it) { "Kept from {it.side.letter}" } else { "A hole" }
        " · {workspace.reason_for(address).label}"
        <PageBadges address={address}/>
      </p>
    </hgroup>
    children()
    if @copies.is_empty() {
      <p>"Neither inventory has a copy of this file that could be read."</p>
    } else if @offered.is_empty() {
      <p>"Every capture of this file is late."</p>
    }
    <div class="cards">
      for i, it in @offered key i {
        <CopyCard
          capture={it}
          is_kept={@kept == it}
          is_settled={@is_settled}
          has_forecast={@offered.size <= most_forecasts}
          takes_focus={takes_focus}
          on.keep={settle(:keep(merge.id_of(it)), value)}
        />
      }
    </div>
    if not @users.is_empty() {
      <p class="users">"Part of " <FileLinks addresses={@users} most={5}/></p>
    }
    <div class="row">
      if @standing_copy is some(first)
          and not @offered.is_empty()
          and not merge.is_given_up(@copies, @choice) {
        <button on.click={settle(:give_up(merge.id_of(first)), event)}>"Leave a hole"</button>
      }
      if @is_settled {
        <button on.click={workspace.forget_choice(address)}>"Go back to the proposal"</button>
      }
    </div>
  </div>
}

view CopyCard(
  capture: Capture,
  is_kept: Bool,
  is_settled: Bool,
  has_forecast: Bool,
  takes_focus: Bool,
  on.keep: PointerEvent,
) {
  live entry = capture.entry
  live name = "{capture.side.letter}'s copy of {words.day_and_time(@entry.time)}"

  fn mark_as_error(click: PointerEvent) {
    if not is_repeat(click) { workspace.pass_verdict(capture.subject(), :error) }
  }

  <article class="copy-card side-{capture.side.name}" class.kept={is_kept} aria-label={@name}>
    <h3>
      <SideMark side={capture.side}/>
      " {words.day_and_time(@entry.time)} "
      <HealthBadge health={capture.health}/>
    </h3>
    <dl>
      <dt>"Size"</dt><dd>{locale.file_size(@entry.size)}</dd>
      <dt>"Fingerprint"</dt><dd class="address">{capture.content}</dd>
      if not @entry.title.is_empty() { <dt>"Title"</dt><dd>{@entry.title}</dd> }
      if not capture.embeds.is_empty() {
        <dt>"Embeds"</dt><dd><FileLinks addresses={capture.embeds} most={5}/></dd>
      }
      if capture.is_moved() {
        <dt>"Listed as"</dt><dd class="address">{@entry.address}</dd>
      }
      <dt>"Line"</dt><dd>"{@entry.line}"</dd>
    </dl>
    if capture.health is :suspect(sign) | :error(sign) {
      <p class="evidence">{words.evidence(sign, @entry.title)}</p>
    }
    if has_forecast and not is_kept and not capture.health.is_error() {
      <Outlook capture={capture}/>
    }
    <footer>
      if is_kept and is_settled {
        <strong><Icon name={icons.check}/>" Kept by you"</strong>
      } else {
        <button
          class.primary={is_kept}
          aria-label="Keep {@name}"
          autofocus={takes_focus and is_kept}
          on.click={on.keep(event)}
        >
          if is_kept { "Keep this, as proposed" } else { "Keep this instead" }
        </button>
      }
      if not capture.health.is_error() {
        <button
          class="ghost small"
          aria-label="Mark as an error page: {@name}"
          on.click={mark_as_error(event)}
        >
          "Mark as an error page"
        </button>
      }
    </footer>
  </article>
}

view Outlook(capture: Capture) {
  live change = forecast.of(
    workspace.files,
    workspace.decided,
    workspace.plan,
    capture.address,
    :keep(merge.id_of(capture)),
  )

  <ul class="outlook">
    if not @change.mended.is_empty() {
      <li class="success">"{words.pages(@change.mended)} would no longer be mixed."</li>
    }
    if not @change.spoiled.is_empty() {
      <li class="spoiled">"{words.pages(@change.spoiled)} would become mixed."</li>
    }
    if @change.mended.is_empty() and @change.spoiled.is_empty() {
      <li class="muted">"This wouldn't change which pages are mixed."</li>
    }
  </ul>
}

// A first click may have brought up the next doubt, which a second mustn't settle unseen.
fn is_repeat(click: PointerEvent) -> Bool { click.click_count > 1 }
