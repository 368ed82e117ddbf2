// The small marks that every part of the workbench shares.
import ../rules/capture { Side }
import ../rules/health { Health }

pub view SideMark(side: Side) {
  <span class="patch side-{side.name}">{side.letter}</span>
}

pub view HoleMark() {
  <span class="patch hole" aria-hidden="true"></span>
}

pub view HealthBadge(health: Health) {
  match health {
    :good => {}
    :suspect(_) => <span class="badge warning">"Suspect"</span>
    :error(_) => <span class="badge danger">"Error page"</span>
  }
}

pub view MixedBadge() {
  <span class="badge mixed">"Mixed"</span>
}
