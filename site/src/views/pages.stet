// Every page that's kept, and when each of its pieces was captured.
import ../rules/capture { Capture }
import ../rules/timeline { Lane, Timeline }
import ../words
import ../workspace
import ./marks { FileLink, PageBadges }

pub view Pages() {
  // A page stays open while its pieces are changed, even if that moves it down the list.
  var picked = workspace.mixed_pages.first() else ""
  live pages =
    workspace.plan.pages.keys().sorted_by(page => (not workspace.plan.is_mixed(page), page))
  live current = if workspace.plan.pages.has(@picked) { some(@picked) } else { @pages.first() }

  if @current is some(shown) {
    <div class="browse">
      <div class="index" role="group" aria-label="Pages">
        for page in @pages row_height 52 {
          <button class="plain" aria-current={page == shown} on.click={@picked = page}>
            <span class="address">{page}</span>
            <small class.mixed={workspace.plan.is_mixed(page)}>{standing(page)}</small>
          </button>
        }
      </div>
      <div class="detail"><PageDetail page={shown}/></div>
    </div>
  } else {
    <div class="empty"><h2>"No pages are kept"</h2><p>"The merge has only other files."</p></div>
  }
}

fn standing(page: Str) -> Text {
  missing = workspace.plan.missing_pieces(page)
  timing = timing_of(workspace.plan.is_mixed(page), workspace.plan.is_unchecked(page))
  if missing == 0 { timing } else { "{timing}, {missing.with_noun("piece", "pieces")} missing" }
}

table timing_of(is_mixed: Bool, is_unchecked: Bool) -> Str {
  false | false => "In step"
  false | true  => "Unchecked"
  true  | false => "Mixed"
  true  | true  => "Mixed, unchecked"
}

// `unknown` has those of a page's pieces, perhaps with the page itself, whose own aren't known.
fn why_unchecked(page: Str, unknown: [Text]) -> Text {
  if not unknown.has(page) { return "it isn't known what {unknown.join(" or ")} embeds" }
  is_marked = workspace.plan.outcomes[page].kept_copy()?.entry.marks.has(:unchecked) else false
  if is_marked {
    "an earlier merge marked it so"
  } else {
    "its inventory doesn't say what it embeds"
  }
}

view PageDetail(page: Str) {
  live line = timeline.of(page, workspace.files, workspace.plan, workspace.settings.limit())

  assembled = workspace.plan.pages.get(page) else return
  unknown = assembled.pieces.filter(piece => workspace.plan.unknown.has(piece))

  <hgroup>
    <h2>
      <span class="address">{page}</span> <PageBadges address={page}/>
    </h2>
    if assembled.is_mixed or unknown.is_empty() {
      <p class="verdict">
        if assembled.is_mixed {
          "Its pieces were captured {words.length(assembled.spread)} apart, "
          "which is over your limit of {workspace.settings.limit_in_words()}."
        } else if assembled.pieces.size == 1 {
          "No embedded files are listed for it."
        } else {
          "Its kept pieces were all captured within {words.length(assembled.spread)}."
        }
      </p>
    }
    if not unknown.is_empty() {
      <p class="verdict">"It's unchecked, since {why_unchecked(page, unknown)}."</p>
    }
  </hgroup>
  if @line is some(drawn) { <Chart line={drawn}/> }
}

view Chart(line: Timeline) {
  <div class="chart">
    for lane in line.lanes row_height 36 { <LaneRow lane={lane} line={line}/> }
    <div class="axis"><span>{words.day(line.first)}</span><span>{words.day(line.last)}</span></div>
  </div>
  <p class="key">
    <span><i class="dot kept"></i>"Kept copy"</span>
    <span><i class="dot"></i>"Spare copy"</span>
    <span><i class="swatch"></i>"Your limit of {workspace.settings.limit_in_words()}"</span>
  </p>
}

view LaneRow(lane: Lane, line: Timeline) {
  <div class="lane" class.stray={lane.is_stray}>
    <span class="name"><FileLink address={lane.address}/></span>
    <div class="track" aria-hidden="true">
      <i
        class="window"
        style.left="{line.percent(line.opens).round_to(1)}%"
        style.right="{(100.0 - line.percent(line.closes)).round_to(1)}%"
      ></i>
      for i, spare in lane.spares key i { <Dot capture={spare} line={line} is_kept={false}/> }
      if lane.kept is some(kept) { <Dot capture={kept} line={line} is_kept={true}/> }
    </div>
    <span class="when">
      if lane.kept is some(kept) {
        "{words.day(kept.entry.time)}, {kept.side.letter}"
        if lane.is_stray { " " <small>"out of step"</small> }
      } else {
        <span class="danger">"Missing"</span>
      }
    </span>
    if lane.twin is some(twin) {
      <small class="twin">
        "An identical copy was captured on {words.day(twin.entry.time)}, so it probably fits."
      </small>
    }
  </div>
}

view Dot(capture: Capture, line: Timeline, is_kept: Bool) {
  <i
    class="dot side-{capture.side.name}"
    class.kept={is_kept}
    style.left="{line.percent(capture.entry.time).round_to(1)}%"
    data-tip="Crawl {capture.side.letter}, {words.day_and_time(capture.entry.time)}"
  ></i>
}
