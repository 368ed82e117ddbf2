// Where the merge is looked over and settled.
import ../navigation
import ../workspace
import ./compare { Compare }
import ./file { FileDialog }
import ./overview { Overview }

pub view Workbench() {
  <Overview/>
  <div class="panel"><Compare/></div>
  if navigation.opened is some(address) and workspace.files.has(address) {
    <FileDialog address={address}/>
  }
}
