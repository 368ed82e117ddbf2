// A picture of the merge, with a column for each address: what A has, what B has and what's kept.
// A click on a column is a shortcut for the same address's button in the table.
import ../navigation
import ../rules/capture { Side }
import ../rules/patches { Offer, Patch }
import ../workspace

// Any more would be too narrow to point at.
const most_columns = 120

pub view Quilt() {
  live columns = patches.of(workspace.files, workspace.plan, most_columns)

  <div class="quilt" role="img" aria-label="What each crawl has at each address, and what is kept">
    <div class="names"><span>"Crawl A"</span><span>"Crawl B"</span><b>"Merged"</b></div>
    <div class="cloth">
      for patch in @columns {
        <div
          class="column"
          role="presentation"
          style.flex-grow={patch.count}
          data-tip={describe(patch)}
          on.click={navigation.open_file(patch.address)}
        >
          <Scrap side={:a} offer={patch.pattern.a} is_kept={patch.pattern.kept is some(:a)}/>
          <Scrap side={:b} offer={patch.pattern.b} is_kept={patch.pattern.kept is some(:b)}/>
          if patch.pattern.kept is some(side) {
            <i class="merged kept side-{side.name}" class.mixed={patch.pattern.is_mixed}></i>
          } else {
            <i class="merged nothing"></i>
          }
        </div>
      }
    </div>
  </div>
  <ul class="legend">
    <li><i class="side-a kept"></i><i class="side-b kept"></i>"Kept"</li>
    <li><i class="side-a"></i><i class="side-b"></i>"Spare"</li>
    <li><i class="side-a suspect"></i>"Suspect"</li>
    <li><i class="error"></i>"Error page"</li>
    <li><i class="nothing"></i>"Missing"</li>
    <li><i class="dot"></i>"Mixed page"</li>
  </ul>
}

view Scrap(side: Side, offer: Offer, is_kept: Bool) {
  <i class="side-{side.name} {offer.name}" class.kept={is_kept}></i>
}

fn describe(patch: Patch) -> Text {
  subject = if patch.count == 1 {
    patch.address
  } else {
    "{patch.count.with_commas()} addresses, such as {patch.address}"
  }

  side = patch.pattern.kept else return "{subject}: a hole"
  "{subject}: kept from {side.letter}{if patch.pattern.is_mixed { ", mixed" } else { "" }}"
}
