// The error pages and the suspects, which the volunteer can confirm or clear a content at a time.
import locale
import ../rules/kind
import ../rules/lineup { Group }
import ../rules/verdicts { Verdict }
import ../words
import ../workspace
import ./marks { FileLinks, HealthBadge }

pub view ErrorPages() {
  live groups = lineup.of(workspace.files, workspace.verdicts)

  if @groups.is_empty() {
    <div class="empty">
      <h2>"No error pages were recognized"</h2>
      <p>"If you know of one, open its address and mark it."</p>
    </div>
  } else {
    <p class="intro muted">
      "An error page is never kept unless you choose it. "
      "What you say here holds at every address that has the same fingerprint, "
      "except that a front page, or a former one, with a row of its own is judged apart from the rest."
    </p>
    <ul>
      for group in @groups row_height 100 { <GroupRow group={group}/> }
    </ul>
  }
}

view GroupRow(group: Group) {
  live entry = group.example.entry
  live verdict = workspace.verdicts.on(group.subject)

  <li class="group">
    <div class="facts">
      <p class="finding">
        if group.example.health is :suspect(sign) | :error(sign) {
          <HealthBadge health={group.example.health}/>
          " {words.evidence(sign, @entry.title)}"
        } else {
          <span class="badge success">"Real"</span>
          " You marked it as real content."
        }
      </p>
      <FileLinks addresses={group.addresses}/>
      <small class="muted">
        <span class="address">{group.subject.content}</span>", {locale.file_size(@entry.size)}"
      </small>
    </div>
    <div class="row">
      if @verdict is none {
        <VerdictButton group={group} verdict={:real} label="It's real"/>
        if not group.example.health.is_error() {
          <VerdictButton group={group} verdict={:error} label="It's an error page"/>
        }
      } else {
        <button
          class="small"
          aria-label="Take that back: {name_of(group)}"
          on.click={workspace.forget_verdict(group.subject)}
        >
          "Take that back"
        </button>
      }
    </div>
  </li>
}

view VerdictButton(group: Group, verdict: Verdict, label: Str) {
  <button
    class="small"
    aria-label="{label}: {name_of(group)}"
    on.click={workspace.pass_verdict(group.subject, verdict)}
  >
    {label}
  </button>
}

// Tells a row's buttons from those of the other rows that have its fingerprint.
fn name_of(group: Group) -> Text {
  content = group.subject.content
  if not group.is_split_off { return content }
  address = group.addresses[0]
  is_front_page = kind.is_front_page(address, workspace.crawls.places.home)
  "{content} at {if is_front_page { "the front page" } else { address }}"
}
