// What the page is for, and what it can read.
import icons { Icon }

pub view Welcome(is_first_step: Bool, on.example) {
  <div class="welcome">
    <div class="pitch">
      <h1>"Two torn copies of a lost website. Patch them into one."</h1>
      <p>
        "Paste what each crawl captured. This page spots the error pages that were saved as content, "
        "picks a copy of every file, and tells you when a page would be stitched from pieces that "
        "were captured too far apart."
      </p>
      <div class="row">
        <button class.primary={is_first_step} on.click={on.example()}>
          <Icon name={icons.sparkles}/>"Try the example"
        </button>
        <small class="muted">"Nothing leaves your browser."</small>
      </div>
    </div>
    <div class="sketches" aria-hidden="true">
      <Sketch caption="Crawl A" patches={["side-a", "side-a", "error", "side-a", "gap", "gap"]}/>
      <span>"+"</span>
      <Sketch caption="Crawl B" patches={["gap", "side-b", "side-b", "error", "side-b", "gap"]}/>
      <span>"="</span>
      <Sketch
        caption="One site"
        patches={["side-a", "side-a", "side-b", "side-a", "side-b", "gap"]}
      />
    </div>
  </div>
}

// A little web page, made of patches.
view Sketch(caption: Str, patches: [Literal]) {
  <figure>
    <div class="window">
      for i, patch in patches key i {
        <i class={patch}>
          if patch == "error" { "404" }
        </i>
      }
    </div>
    <figcaption>{caption}</figcaption>
  </figure>
}

pub view Formats() {
  <details class="formats">
    <summary>"What can I paste?"</summary>
    <p>
      "One capture to a line: its " <b>"address"</b> ", " <b>"time"</b> ", " <b>"size"</b>
      " in bytes, " <b>"fingerprint"</b> " and " <b>"embeds"</b>
      ", which are the files that it embeds, with spaces between them. Commas, semicolons, tabs or "
      "spaces may separate the columns. Both crawls should use the same kind of fingerprint."
    </p>
    <p>
      "With a row of those headings, the columns can come in any order, and you can add "
      <b>"status"</b> ", "
      <b>"title"</b> ", "
      <b>"type"</b>
      " and an earlier merge's "
      <b>"marks"</b>
      ", which help to spot error pages. A Wayback Machine CDX index can be pasted as it is."
    </p>
    <p>
      "A time looks like 2004-03-02 19:04 or 20040302190400, and is in UTC unless it says otherwise. "
      "Addresses match with or without https and www. Lines that begin with # are skipped, "
      "unless one at the top is the only row of headings."
    </p>
  </details>
}
