// Where the merge is looked over and settled.
import ./compare { Compare }
import ./overview { Overview }

pub view Workbench() {
  <Overview/>
  <Compare/>
}
