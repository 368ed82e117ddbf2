// The first screen, where the two inventories go in.
import icons { Icon }
import uploads
import extra/code_view
import widgets/dialog
import widgets/toasts
import ../rules/capture { Side }
import ../rules/inventory { Inventory }
import ../words
import ../workspace
import ./welcome { Formats, Welcome }

const problems_shown = 5
const sample_line = "/index.html, 2004-03-02 19:04, 8214, 5c1e90a7, style.css logo.gif"

pub view Paste(on.done) {
  action try_example() {
    skip if running

    if not workspace.is_blank
        and not await agrees_to_lose_work("Replace your work with the example?") {
      return
    }

    workspace.load_example()
    await on.done()
  }

  action start_over() {
    skip if running

    if await agrees_to_lose_work("Start over?") { workspace.clear() }
  }

  <Welcome is_first_step={workspace.is_blank} on.example={try_example()}/>
  <div class="boxes">
    for side in Side.all { <CrawlBox side={side} key={workspace.edition}/> }
  </div>
  <div class="row">
    <button class="primary" disabled={not workspace.is_ready} on.click={on.done()}>
      "Patch them together" <Icon name={icons.arrow_right}/>
    </button>
    if not workspace.is_ready {
      <span class="muted">"Each crawl needs at least one capture."</span>
    }
    if not workspace.is_blank {
      <button class="ghost end" on.click={start_over()}>"Start over"</button>
    }
  </div>
  <Formats/>
}

fn agrees_to_lose_work(question: Str) -> Bool {
  await dialog.confirm(
    question,
    detail: "Both inventories and all your decisions will be removed from this browser.",
    accept: "Remove my work",
    is_destructive: true,
  )
}

action open_file(side: Side, file: File) {
  queue if running

  text = await Files.read_text(file) else {
    toasts.show("That file isn't plain UTF-8 text.", kind: :error)
    return
  }

  if workspace.text_of(side).is_blank()
      or await dialog.confirm("Replace crawl {side.letter} with this file?", accept: "Replace") {
    workspace.replace_inventory(side, text)
  }
}

view CrawlBox(side: Side) {
  var draft = workspace.text_of(side)
  live inventory = workspace.inventory_of(side)

  task save {
    restart on @draft

    workspace.write(side, @draft)
  }

  fn open(files: [File]) {
    if files.first() is some(file) { open_file(side, file) }
  }

  <uploads.DropZone class="box side-{side.name}" on.files={open(value)}>
    <div class="row">
      <h2><span class="patch">{side.letter}</span>"Crawl {side.letter}"</h2>
      <uploads.FileButton
        class="ghost small end"
        aria-label="Open a file as crawl {side.letter}"
        multiple={false}
        on.files={open(value)}
      >
        <Icon name={icons.folder_open}/>"Open a file"
      </uploads.FileButton>
    </div>
    <code_view.CodeField
      aria-label="Inventory of crawl {side.letter}"
      placeholder={sample_line}
      indent="\t"
      value={edit @draft}
    />
    <Reading inventory={@inventory}/>
  </uploads.DropZone>
}

// What was understood of an inventory, and what wasn't.
view Reading(inventory: Inventory) {
  live times = inventory.entries.map(entry => entry.time)

  if @times.min() is some(first) and @times.max() is some(last) {
    <p class="reading">
      "{@times.size.with_noun("capture", "captures")}, {words.period(first, last)}"
    </p>
    if inventory.entries.all(entry => entry.embeds.is_empty()) {
      <p class="warning">
        "No embedded files are listed. A page can only be marked as mixed if its pieces are known."
      </p>
    }
  } else if inventory.problems.is_empty() {
    <p class="reading muted">"Paste an inventory, or drop a file here."</p>
  }
  if not inventory.problems.is_empty() {
    <ul class="problems">
      for problem in inventory.problems[..min(problems_shown, inventory.problems.size)] {
        <li><strong>"Line {problem.line} can't be read."</strong>" {problem.reason}"</li>
      }
      if inventory.problems.size > problems_shown {
        <li>"And {(inventory.problems.size - problems_shown).with_commas()} more."</li>
      }
    </ul>
  }
}
