// The doubtful cases, one at a time.
import icons { Icon }
import ../navigation
import ../rules/doubts { Question }
import ../workspace
import ./file { FileCase }

pub view Settle() {
  // A settled doubt leaves the list, so the next one takes its position.
  var position = 0
  var has_settled_one = false
  live current = workspace.open_doubts.get(@position) else workspace.open_doubts.first()

  if @current is some(doubt) {
    <div class="browse">
      <div class="index" role="group" aria-label="Doubts">
        for i, it in workspace.open_doubts row_height 52 {
          <button class="plain" aria-current={it.address == doubt.address} on.click={@position = i}>
            <span class="address">{it.address}</span>
            <small>{it.question.title}</small>
          </button>
        }
      </div>
      <FileCase
        key={doubt.address}
        address={doubt.address}
        takes_focus={@has_settled_one}
        on.settle={@has_settled_one = true}
      >
        <p class="question"><strong>{doubt.question.title}</strong>" {advice(doubt.question)}"</p>
      </FileCase>
    </div>
  } else {
    <div class="empty">
      <Icon name={icons.check_check}/>
      <h2>"Nothing is left to settle"</h2>
      <p>"You can still overrule any proposal by opening its address."</p>
      <button class="primary" on.click={navigation.show(:result)}>"See the result"</button>
    </div>
  }
}

table advice(question: Question) -> Str {
  :tug_of_war     => "This file changed, and only one copy can be kept. Another would suit a mixed page."
  :suspect_kept   => "The best copy on offer may be an error page, or damaged."
  :close_call     => "The crawls caught different content within your limit, so time doesn't decide."
  :suspect_passed => "One copy may be an error page, or damaged, so a good one is proposed."
}
