// Where the merge is looked over and settled.
import widgets/tabs
import ../navigation { Section }
import ../workspace
import ./compare { Compare }
import ./errors { ErrorPages }
import ./file { FileDialog }
import ./overview { Overview }
import ./pages { Pages }
import ./result { Result }
import ./settle { Settle }

pub view Workbench() {
  // Another tab may change the places, which can take away the address that's open.
  task close_lost_file {
    run while navigation.opened is some(address) and not workspace.files.has(address)

    navigation.close_file()
  }

  <Overview/>
  <div class="panel">
    <tabs.Tabs
      id="work"
      class="sections"
      aria-label="Sections"
      items={Section.all}
      selected={navigation.section}
      on.select={navigation.show(value)}
    >
      view label(section) {
        {section.title}
        if section == :doubts and not workspace.open_doubts.is_empty() {
          " " <span class="badge warning">{workspace.open_doubts.size.with_commas()}</span>
        }
        if section == :pages and not workspace.mixed_pages.is_empty() {
          " " <span class="badge mixed">"{workspace.mixed_pages.size.with_commas()} mixed"</span>
        }
      }
    </tabs.Tabs>
    <tabs.Panel id="work" class="section">
      match navigation.section {
        :compare => <Compare/>
        :doubts => <Settle/>
        :pages => <Pages/>
        :errors => <ErrorPages/>
        :result => <Result/>
      }
    </tabs.Panel>
  </div>
  if navigation.opened is some(address) and workspace.files.has(address) {
    <FileDialog address={address}/>
  }
}
