// Where the site lived, with what was made of each line, and the switch for index pages.
import ../rules/capture { Side }
import ../rules/places { Refusal }
import ../workspace

pub view Whereabouts() {
  live lines = places.read(workspace.settings.places)
  live home_line = @lines.find_where(line => line.reading is :place(_))

  <div class="whereabouts">
    <label>
      "Where the site lived"
      <textarea
        aria-label="Where the site lived"
        placeholder="old.example/ann/\nmirror.example/sites/ann/"
        spellcheck="false"
        autocapitalize="off"
        value={workspace.settings.places}
        on.change={workspace.set_places(value, workspace.settings.moves_index_pages)}
      ></textarea>
      <small>"One place a line, home first. Leave the field to apply them."</small>
    </label>
    <label class="index-pages">
      <input
        type="checkbox"
        role="switch"
        checked={workspace.settings.moves_index_pages}
        on.change={workspace.set_places(workspace.settings.places, checked)}
      />
      "Take index.html for its folder"
    </label>
    <ul class="places">
      for i, line in @lines key i {
        <li>
          match line.reading {
            :place(place) => <Place place={place} is_home={@home_line == i}/>
            :refused(refusal) => {
              <span class="badge danger">"Refused"</span>
              " " <span class="address">{line.written}</span> " "
              <span class="refusal">{why_refused(refusal)}</span>
            }
          }
        </li>
      }
    </ul>
  </div>
  if workspace.set_aside > 0 {
    <p class="set-aside">
      "{workspace.set_aside.with_noun("choice is", "choices are")} set aside. "
      "A choice that you made at a moved address comes back once that address is no longer moved."
    </p>
  }
}

view Place(place: Str, is_home: Bool) {
  live counts = Side.all.map(side => workspace.crawls.count_under(place, side))

  <span class="badge">
    if is_home { "Home" } else { "Mirror" }
  </span>
  " " <span class="address">{name_of(place)}</span> " "
  <span class="muted">
    "{@counts[0].with_noun("capture", "captures")} of A, {@counts[1].with_commas()} of B"
  </span>
}

fn why_refused(refusal: Refusal) -> Text {
  match refusal {
    :no_host => "It has no host."
    :has_query => "It has a query."
    :equals(place) => "It's the same place as {name_of(place)}."
    :contains(place) => "It contains {name_of(place)}."
    :lies_inside(place) => "It lies inside {name_of(place)}."
  }
}

fn name_of(place: Str) -> Str { place.strip_prefix("//") else place }
