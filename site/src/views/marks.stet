// The small marks that every part of the workbench shares.
import ../navigation
import ../rules/capture { Side }
import ../rules/health { Health }
import ../workspace

pub view SideMark(side: Side) {
  <span class="patch side-{side.name}">{side.letter}</span>
}

pub view HoleMark() {
  <span class="patch hole" aria-hidden="true"></span>
}

pub view HealthBadge(health: Health) {
  match health {
    :good | :late => {}
    :suspect(_) => <span class="badge warning">"Suspect"</span>
    :error(_) => <span class="badge danger">"Error page"</span>
  }
}

// What's wrong with the page that's kept at this address, if anything.
pub view PageBadges(address: Str) {
  if workspace.plan.is_mixed(address) { " " <span class="badge mixed">"Mixed"</span> }
  if workspace.plan.is_unchecked(address) { " " <span class="badge">"Unchecked"</span> }
}

pub view FileLink(address: Str) {
  <button class="link address" on.click={navigation.open_file(address)}>{address}</button>
}

// A few addresses, and a count of the rest.
pub view FileLinks(addresses: [Text], most: Int = 8) {
  <span class="file-links">
    for address in addresses[..min(most, addresses.size)] { <FileLink address={address}/> }
    if addresses.size > most {
      <span class="muted">"and {(addresses.size - most).with_commas()} more"</span>
    }
  </span>
}
