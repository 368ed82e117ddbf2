import ./downloads { columns_of, rows_of }
import ./helpers { crawls_from, plan_for }
import ./inventory

// The merged inventory and the list of holes.
fn sheets(a: Str, b: Str, given: Places) -> (Text, Text) {
  crawls = crawls_from(a, b, given: given)
  made = plan_for(crawls)
  (merged_csv(made, crawls.places.host), holes_csv(holes(made, _ => ""), crawls.places))
}

fn merged(a: Str, b: Str) -> Text { sheets(a, b, Places {}).0 }

test "each download has its columns in a fixed order" {
  (kept, missing) = sheets("/a.html,2004-03-01,900,aa", "", Places {})
  expect kept.lines()[0]
    == "address,time,size,fingerprint,embeds,marks,crawl,line,listed_as,status,title,type"
  expect missing.lines()[0] == "address,reason,wanted_at,needed_by"
}

test "a merged inventory reads back as a crawl, and no title runs as a formula" {
  sheet = merged(
    "url,time,size,hash,embeds,title\nclub.org/,2004-03-01,10,aa,a.css //cdn.net/b.js,\"=1+1, he said\"",
    "/a.css,2006-03-01T10:00:00.250Z,20,SHA1:BB",
  )
  expect sheet.contains("'=1+1")
  again = inventory.read(sheet)
  expect again.problems.is_empty()
  expect again.entries.map(it => "{it.address} {it.time} {it.size} {it.fingerprint} {it.title}")
    == [
      "http://club.org/ 2004-03-01T00:00:00.000Z 10 aa =1+1, he said",
      "http://club.org/a.css 2006-03-01T10:00:00.250Z 20 SHA1:BB ",
    ]
  expect again.entries[0].embeds.map(it => it.text)
    == ["http://club.org/a.css", "http://cdn.net/b.js"]
}

table Name | address: Str | sort: Str {
  page     | "/a.html"    | "page"
  frame    | "/f.html"    | "page"
  style    | "/s.css"     | "stylesheet"
  script   | "/j.js"      | "script"
}

table Form | headings: Str                     | has_embeds: Bool {
  bare     | ""                                | true
  cdx      | ""                                | false
  short    | "url,time,size,hash"              | false
  full     | "url,time,size,hash,embeds,marks" | true
}

// A file has two versions. Only the full form can mark a line as unchecked.
data Line { name: Name, is_revised: Bool, embed: Name?, is_marked: Bool }
data Crawl { form: Form, lines: [Line; 4] }

fn Line.content(self) -> Text { "{@name.name}{if @is_revised { 2 } else { 1 }}" }

fn Crawl.text(self) -> Text {
  rows = @lines.map(line => {
    start = "{line.name.address},2004-03-01,900,{line.content()}"
    embed = line.embed?.address else ""
    match @form {
      :bare => "{start},{embed}"
      :cdx => "org,x)/ 20040301000000 {line.name.address} unk 200 {line.content()} 900"
      :short => start
      :full => "{start},{embed},{if line.is_marked { "unchecked" } else { "" }}"
    }
  })

  "{@form.headings}\n{rows.join("\n")}"
}

fn Crawl.knows(self, content: Str) -> Bool {
  @form.has_embeds
    and @lines.any(it => it.content() == content and not (@form == :full and it.is_marked))
}

fn Crawl.embeds_of(self, content: Str) -> List<Name> {
  @lines.filter(it => @form.has_embeds and it.content() == content).filter_map(it => it.embed)
}

// `kept` has the content that's kept at each address.
fn hides_pieces(name: Name, crawls: [Crawl], kept: Map<Text, Text>, depth: Int) -> Bool {
  content = kept.get(name.address) else return false
  if name.sort != "script" and not crawls.any(it => it.knows(content)) { return true }
  embeds = crawls.flat_map(it => it.embeds_of(content))
  depth > 0 and embeds.any(embed => hides_pieces(embed, crawls, kept, depth - 1))
}

fn unchecked_in(sheet: Str) -> List<Text> {
  rows_of(sheet).filter(row => row["marks"].contains("unchecked")).map(row => row["address"])
}

test "a page is unchecked if any pieces are unknown, and a stylesheet if its own are" (
  crawls: [Crawl; 2],
) {
  sheet = merged(crawls[0].text(), crawls[1].text())
  kept = Map.of(rows_of(sheet), row => (row["address"], row["fingerprint"]))
  expected = Name.all
    .filter(
      name => hides_pieces(name, crawls, kept, if name.sort == "page" { Name.all.size } else { 0 })
    )
    .map(name => Text(name.address))
  expect unchecked_in(sheet) == expected
  expect unchecked_in(merged(sheet, "")) == expected
}

test "a name matches its escaped form, in a merge and once that's pasted back" {
  b = "/pic%281%29.gif,2005-03-01,90,bb\n/a%2Fb.gif,2005-03-01,90,cc\n/a/b.gif,2005-03-01,90,dd"
  sheet = merged("/a.html,2004-03-01,900,aa,pic(1).gif", b)
  for download in [sheet, merged(sheet, b)] {
    expect columns_of(download, ["address", "embeds", "marks"])
      == ["/a%2Fb.gif,,", "/a.html,/pic(1).gif,mixed", "/a/b.gif,,", "/pic(1).gif,,"]
  }
}

type Punctuation = u8 where it is '!'..='/' | ':'..='@' | '['..='`' | '{'..='~'
type Fate = missing | listed | refused

// The page escapes the marks in its piece's name, and the piece's own line may too.
data Piece { marks: [Punctuation; 2], fate: Fate, is_listed_plainly: Bool }

const about_the_file = ["address", "time", "size", "fingerprint", "embeds", "marks"]

test "a download pastes back to the same addresses and embeds" (
  pieces: [Piece; 3],
  has_host: Bool,
) {
  host = if has_host { "http://club.org" } else { "" }
  var references = List<Text>(), listed = "url\ttime\tsize\thash\tstatus\n"
  for i, it in pieces {
    escaped = "{i}.a{it.marks.map(mark => "%{mark.hex(2)}").join("")}b.gif"
    plain = "{i}.a{it.marks.map(mark => "{Char(mark)}").join("")}b.gif"
    is_same = not it.marks.any(mark => mark is '/' | '\\' | '?' | '#' | '%' | ';')
    name = if it.is_listed_plainly and is_same { plain } else { escaped }
    status = if it.fate == :refused { 404 } else { 200 }
    references.push(escaped)
    if it.fate != :missing {
      listed.add("{host}/d/{name}\t2005-03-01\t90\tc{i}\t{status}\n")
    }
  }

  sheet = merged("{host}/d/page.html,2004-03-01,900,aa,{references.join(" ")}", listed)
  page = rows_of(sheet).last() else panic("the page is kept")
  expect page["marks"].contains("mixed") == pieces.any(it => it.fate == :listed)
  expect page["marks"].contains("incomplete") == pieces.any(it => it.fate != :listed)
  expect columns_of(merged(sheet, ""), about_the_file) == columns_of(sheet, about_the_file)
}

test "an escaped address doesn't paste back as one of the Wayback Machine's" {
  sheet = merged("/web/2004/http%3A//club.org/a.gif,2004-03-01,90,aa", "")
  expect rows_of(merged(sheet, ""))[0]["address"] == rows_of(sheet)[0]["address"]
}

const mirrored = places.of("old.example/ann/\nmirror.example/sites/ann")

// Some columns of a download, with the home left out of its addresses.
fn shown(sheet: Str, headings: [Str]) -> List<Text> {
  columns_of(sheet, headings).map(row => row.replace("http://old.example/ann/", ""))
}

test "a reference is followed from the mirror and then moved, and so is an unreadable line" {
  b = """
    http://mirror.example/sites/ann/a.html,2004-03-02,900,aa,http://old.example/ann/s.css /sites/ann/b.gif ../ad.gif /logo.gif
    http://mirror.example/sites/ann/x.html,someday,900,xx,y.gif
    """
  first = sheets("http://old.example/ann/s.css,2004-03-01,90,ss", b, mirrored)
  for (kept, missing) in [first, sheets(first.0, b, mirrored)] {
    expect shown(kept, ["address", "embeds", "marks"]) == [
      "a.html,s.css b.gif http://mirror.example/sites/ad.gif http://mirror.example/logo.gif,incomplete",
      "s.css,,",
    ]
    expect shown(missing, ["address", "also_try"]) == [
      "http://mirror.example/logo.gif,",
      "http://mirror.example/sites/ad.gif,",
      "b.gif,http://mirror.example/sites/ann/b.gif",
      "x.html,http://mirror.example/sites/ann/x.html",
      "y.gif,http://mirror.example/sites/ann/y.gif",
    ]
  }
}

test "a hole is to be tried under each mirror in turn, in a column that only mirrors bring" {
  a = "http://old.example/ann/a.html,2004-03-01,900,aa,b.gif c.gif"
  b = "http://new.example/b.gif,2004-03-02,90,bb"
  (kept, missing) = sheets(a, b, places.of("old.example/ann/\nold.example/anna/\nnew.example"))
  expect shown(kept, ["address"]) == ["a.html", "b.gif"]
  expect missing.lines()[0] == "address,reason,wanted_at,needed_by,also_try"
  expect shown(missing, ["address", "also_try"])
    == ["c.gif,http://old.example/anna/c.gif http://new.example/c.gif"]
  expect sheets(a, b, places.of("old.example/ann")).1.lines()[0]
    == "address,reason,wanted_at,needed_by"
}

test "another host's hole isn't under a home that's a whole host" {
  given = places.of("old.example\nnew.example")
  expect shown(sheets("/a.html,2004-03-01,900,aa,//cdn.net/b.js", "", given).1, [
    "address", "also_try",
  ]) == ["http://cdn.net/b.js,"]
}

test "with the switch on, an index page competes with its folder" {
  a = "/,2004-03-01,900,aa,d/\n/d/,2004-03-01,900,dd"
  b = "index.html,2004-03-02,900,aa\nd/index.html,2005-03-01,900,ee\nd/index.htm,2004-03-01,900,hh"
  expect rows_of(merged(a, b)).size == 5
  (kept, missing) = sheets(a, b, places.of("", moves_index_pages: true))
  expect shown(kept, ["address", "marks", "crawl", "listed_as"])
    == ["/,,B,index.html", "/d/,,A,/d/", "/d/index.htm,,B,d/index.htm"]
  expect rows_of(missing).is_empty()
}

// Where a file may be, and the folder that this stands for once the mirrors are moved.
table Spot  | folder: Str                         | stands_for: Str {
  home      | "http://old.example/ann/"           | "http://old.example/ann/"
  mirror    | "https://mirror.example/sites/ann/" | "http://old.example/ann/"
  same_host | "http://old.example/~ann/"          | "http://old.example/ann/"
  neighbor  | "http://mirror.example/sites/anna/" | "http://mirror.example/sites/anna/"
}

table Leaf | written: Str     | with_switch: Str {
  folder   | "./"             | "./"
  index    | "index.html"     | "./"
  asked    | "index.html?a=1" | "./?a=1"
  article  | "a.html"         | "a.html"
  picture  | "b.gif"          | "b.gif"
}

// With no spot, the reference is a plain one.
data Link { spot: Spot?, leaf: Leaf }
type Flaw = late | refused | shared | unreadable
data Caught { spot: Spot, leaf: Leaf, flaw: Flaw?, links: [Link; 2] }

fn meant(spot: Spot, leaf: Leaf, has_switch: Bool) -> Text {
  "{spot.stands_for}{if has_switch { leaf.with_switch } else { leaf.written }}".replace("/./", "/")
}

// `write` gives a line's own address, or the one that a link on it names.
fn inventory_of(lines: [Caught], side: Str, write: fn(Caught, Link) -> Text) -> Text {
  var text = "url,time,size,hash,status,embeds\n"
  for i, it in lines {
    time = if it.flaw is some(:unreadable) {
      "soon"
    } else if it.flaw is some(:late) {
      "2009-10-01"
    } else {
      "2004-03-01"
    }

    content = if it.flaw is some(:shared) { Text("ff") } else { "{side}{i}" }
    status = if it.flaw is some(:refused) { 404 } else { 200 }
    text.add("{write(it, Link { spot: it.spot, leaf: it.leaf })},{time},900,{content},{status},")
    text.add("{it.links.map(link => write(it, link)).join(" ")}\n")
  }

  text
}

test "crawls of mirrors merge as if they'd been moved by hand, and paste back the same" (
  a: [Caught; 3],
  b: [Caught; 3],
  has_switch: Bool,
) {
  crawls = [(a, "a"), (b, "b")]
  written = crawls.map(((lines, side)) => {
    inventory_of(lines, side, (_, link) => "{link.spot?.folder else ""}{link.leaf.written}")
  })

  by_hand = crawls.map(((lines, side)) => {
    inventory_of(
      lines,
      side,
      (line, link) => meant(link.spot else line.spot, link.leaf, has_switch),
    )
  })

  given = places.of(
    "old.example/ann\nmirror.example/sites/ann\nold.example/~ann",
    moves_index_pages: has_switch,
  )
  (kept, missing) = sheets(written[0], written[1], given)
  expected = sheets(by_hand[0], by_hand[1], places.of("old.example/ann"))
  of_a_copy = about_the_file[..] + ["crawl", "line"]
  of_a_hole = ["address", "reason", "wanted_at", "needed_by"]
  expect columns_of(kept, of_a_copy) == columns_of(expected.0, of_a_copy)
  expect columns_of(missing, of_a_hole) == columns_of(expected.1, of_a_hole)

  var named = Set<Text>()
  for it in a[..] + b[..] {
    named.add(meant(it.spot, it.leaf, has_switch))
    for link in it.links {
      named.add(meant(link.spot else it.spot, link.leaf, has_switch))
    }
  }

  listed = (rows_of(kept) + rows_of(missing)).map(row => row["address"])
  expect listed.size == named.size and Set.of(listed) == named
  expect shown(sheets(kept, "", given).0, ["address", "embeds", "marks"])
    == shown(kept, ["address", "embeds", "marks"])
}

test "a # in a folder's listing is part of the name, in a merge and once that's pasted back" {
  a = """
    a.html,2004-03-01,900,aa,Track #2.mp3 b.svg#top
    Track #1.mp3,2004-03-01,9000,t1
    Track #2.mp3,2004-03-01,9100,t2
    """
  first = sheets(a, "/Track%20%231.mp3,2006-03-01,9000,t3\n/b.svg#x,2006-03-01,90,bb", Places {})
  for (kept, missing) in [first, sheets(first.0, "", Places {})] {
    expect shown(kept, ["address", "fingerprint", "embeds", "marks"]) == [
      "/Track%20%231.mp3,t3,,",
      "/Track%20%232.mp3,t2,,",
      "/a.html,aa,/Track%20%232.mp3 /b.svg,mixed",
      "/b.svg,bb,,",
    ]
    expect rows_of(missing).is_empty()
  }
}

// A part of a file's name, and how that's shown.
table Part | written: Str | shown: Str {
  letter   | "a"          | "a"
  hash     | "#"          | "%23"
  numbered | " #1"        | "%20%231"
  sharp    | "# b"        | "%23%20b"
  folder   | "#/c"        | "%23/c"
  query    | "?d#"        | "?d%23"
  dotted   | ".e#"        | ".e%23"
  titled   | " #2: g"     | "%20%232:%20g"
}

data Listed { is_like_a_host: Bool, parts: [Part; 2] }

fn Listed.name(self, spelling: fn(Part) -> Text) -> Text {
  "{if @is_like_a_host { "www.f#" } else { "f" }}{@parts.map(it => spelling(it)).join("")}.gif"
}

test "each file in a folder's listing is kept under its whole name, and is found by that" (
  drawn: [Listed; 4],
  has_home: Bool,
  is_readable: Bool,
) {
  files = Set.of(drawn).keys()
  names = files.map(file => file.name(part => part.written))
  top = if has_home { "http://old.example/ann/" } else { "/" }
  addresses = files.map(file => top + file.name(part => part.shown).replace("#", "%23"))

  var listing = ""
  for i, name in names {
    listing.add("{name}\t{if is_readable { "2006-03-01" } else { "soon" }}\t90\tc{i}\n")
  }

  page = "z.html\t2004-03-01\t900\taa\t{names.join(" ")}"
  given = places.of(if has_home { top } else { "" })
  (kept, missing) = sheets(page, listing, given)
  if not is_readable {
    expect addresses.all(address => rows_of(missing).any(row => row["address"] == address))
    return
  }

  for download in [kept, sheets(kept, "", given).0] {
    rows = rows_of(download)
    expect rows.map(row => row["address"]) == addresses.sorted() + ["{top}z.html"]
    expect rows[files.size]["embeds"] == addresses.join(" ")
      and rows[files.size]["marks"] == "mixed"
  }

  expect rows_of(missing).is_empty()
}

test "anywhere else, a # begins a fragment" {
  (page, reference, piece) = each(
    ("/a.html#top", "b.svg#x", "/b.svg"),
    ("http://club.org/a.html#top", "club.org/b.svg#x", "/b.svg#y"),
    ("/a.html", "b.svg#x", "b.svg#x"),
    ("a.html", "b.svg#y", "b.svg#x"),
  )
  sheet = merged("{page},2004-03-01,900,aa,{reference}", "{piece},2004-03-01,90,bb")
  expect shown(sheet.replace("http://club.org", ""), ["address", "embeds"])[0] == "/a.html,/b.svg"
}
