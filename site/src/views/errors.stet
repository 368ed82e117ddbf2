// The error pages and the suspects, which the volunteer can confirm or clear a content at a time.
import locale
import ../rules/lineup { Group }
import ../rules/recognize { Verdict }
import ../words
import ../workspace
import ./marks { FileLinks, HealthBadge }

pub view ErrorPages() {
  live groups = lineup.of(workspace.files, workspace.decided.verdicts)

  if @groups.is_empty() {
    <div class="empty">
      <h2>"No error pages were recognized"</h2>
      <p>"If you know of one, open its address and mark it."</p>
    </div>
  } else {
    <p class="intro muted">
      "An error page is never kept unless you choose it. "
      "What you say here holds at every address that has the same fingerprint."
    </p>
    <ul>
      for group in @groups row_height 100 { <GroupRow group={group}/> }
    </ul>
  }
}

view GroupRow(group: Group) {
  live entry = group.example.entry
  live verdict = workspace.decided.verdicts.get(group.content)

  <li class="group">
    <div class="facts">
      <p class="finding">
        if group.example.health is :suspect(sign) | :error(sign) {
          <HealthBadge health={group.example.health}/>
          " {words.evidence(sign, @entry.title)}"
        } else {
          <span class="badge success">"Real"</span>
          " You marked it as real content."
        }
      </p>
      <FileLinks addresses={group.addresses}/>
      <small class="muted">
        <span class="address">{group.content}</span>", {locale.file_size(@entry.size)}"
      </small>
    </div>
    <div class="row">
      if @verdict is none {
        <VerdictButton content={group.content} verdict={:real} label="It's real"/>
        if not group.example.health.is_error() {
          <VerdictButton content={group.content} verdict={:error} label="It's an error page"/>
        }
      } else {
        <button
          class="small"
          aria-label="Take that back: {group.content}"
          on.click={workspace.forget_verdict(group.content)}
        >
          "Take that back"
        </button>
      }
    </div>
  </li>
}

view VerdictButton(content: Str, verdict: Verdict, label: Str) {
  <button
    class="small"
    aria-label="{label}: {content}"
    on.click={workspace.pass_verdict(content, verdict)}
  >
    {label}
  </button>
}
