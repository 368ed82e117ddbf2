import ./inventory
import ./site
import ./verdicts { Verdicts }

fn merged(a: Str, b: Str) -> Text {
  crawls = capture.collect(inventory.read(a), inventory.read(b))
  merged_csv(plan.make(site.survey(crawls, Verdicts {}), Map(), 720h, :later), crawls.places.host)
}

test "a merged inventory reads back as a crawl, and no title runs as a formula" {
  sheet = merged(
    "url,time,size,hash,embeds,title\nclub.org/,2004-03-01,10,aa,a.css //cdn.net/b.js,\"=1+1, he said\"",
    "/a.css,2006-03-01T10:00:00.250Z,20,SHA1:BB",
  )
  expect sheet.contains("'=1+1")
  again = inventory.read(sheet)
  expect again.problems.is_empty()
  expect again.entries.map(it => "{it.address} {it.time} {it.size} {it.fingerprint} {it.title}")
    == [
      "http://club.org/ 2004-03-01T00:00:00.000Z 10 aa =1+1, he said",
      "http://club.org/a.css 2006-03-01T10:00:00.250Z 20 SHA1:BB ",
    ]
  expect again.entries[0].embeds.map(it => it.text)
    == ["http://club.org/a.css", "http://cdn.net/b.js"]
}

// The rows of a download, below its headings.
fn rows_of(sheet: Str) -> List<Row> { csv.rows(sheet, ',')[1..] }

table Name | address: Str | sort: Str {
  page     | "/a.html"    | "page"
  frame    | "/f.html"    | "page"
  style    | "/s.css"     | "stylesheet"
  script   | "/j.js"      | "script"
}

table Form | headings: Str                     | has_embeds: Bool {
  bare     | ""                                | true
  cdx      | ""                                | false
  short    | "url,time,size,hash"              | false
  full     | "url,time,size,hash,embeds,marks" | true
}

// A file has two versions. Only the full form can mark a line as unchecked.
data Line { name: Name, is_revised: Bool, embed: Name?, is_marked: Bool }
data Crawl { form: Form, lines: [Line; 4] }

fn Line.content(self) -> Text { "{@name.name}{if @is_revised { 2 } else { 1 }}" }

fn Crawl.text(self) -> Text {
  rows = @lines.map(line => {
    start = "{line.name.address},2004-03-01,900,{line.content()}"
    embed = line.embed?.address else ""
    match @form {
      :bare => "{start},{embed}"
      :cdx => "org,x)/ 20040301000000 {line.name.address} unk 200 {line.content()} 900"
      :short => start
      :full => "{start},{embed},{if line.is_marked { "unchecked" } else { "" }}"
    }
  })

  "{@form.headings}\n{rows.join("\n")}"
}

fn Crawl.knows(self, content: Str) -> Bool {
  @form.has_embeds
    and @lines.any(it => it.content() == content and not (@form == :full and it.is_marked))
}

fn Crawl.embeds_of(self, content: Str) -> List<Name> {
  @lines.filter(it => @form.has_embeds and it.content() == content).filter_map(it => it.embed)
}

// `kept` has the content that's kept at each address.
fn hides_pieces(name: Name, crawls: [Crawl], kept: Map<Text, Text>, depth: Int) -> Bool {
  content = kept.get(name.address) else return false
  if name.sort != "script" and not crawls.any(it => it.knows(content)) { return true }
  embeds = crawls.flat_map(it => it.embeds_of(content))
  depth > 0 and embeds.any(embed => hides_pieces(embed, crawls, kept, depth - 1))
}

fn unchecked_in(sheet: Str) -> List<Text> {
  rows_of(sheet).filter(row => row[5].contains("unchecked")).map(row => row[0])
}

test "a page is unchecked if any pieces are unknown, and a stylesheet if its own are" (
  crawls: [Crawl; 2],
) {
  sheet = merged(crawls[0].text(), crawls[1].text())
  kept = Map.of(rows_of(sheet), row => (row[0], row[3]))
  expected = Name.all
    .filter(
      name => hides_pieces(name, crawls, kept, if name.sort == "page" { Name.all.size } else { 0 })
    )
    .map(name => Text(name.address))
  expect unchecked_in(sheet) == expected
  expect unchecked_in(merged(sheet, "")) == expected
}

test "a name matches its escaped form, in a merge and once that's pasted back" {
  b = "/pic%281%29.gif,2005-03-01,90,bb\n/a%2Fb.gif,2005-03-01,90,cc\n/a/b.gif,2005-03-01,90,dd"
  sheet = merged("/a.html,2004-03-01,900,aa,pic(1).gif", b)
  for download in [sheet, merged(sheet, b)] {
    expect rows_of(download).map(row => [row[0], row[4], row[5]].join(","))
      == ["/a%2Fb.gif,,", "/a.html,/pic(1).gif,mixed", "/a/b.gif,,", "/pic(1).gif,,"]
  }
}

type Punctuation = u8 where it is '!'..='/' | ':'..='@' | '['..='`' | '{'..='~'
type Fate = missing | listed | refused

// The page escapes the marks in its piece's name, and the piece's own line may too.
data Piece { marks: [Punctuation; 2], fate: Fate, is_listed_plainly: Bool }

test "a download pastes back to the same addresses and embeds" (
  pieces: [Piece; 3],
  has_host: Bool,
) {
  host = if has_host { "http://club.org" } else { "" }
  var references = List<Text>(), listing = "url\ttime\tsize\thash\tstatus\n"
  for i, it in pieces {
    escaped = "{i}.a{it.marks.map(mark => "%{mark.hex(2)}").join("")}b.gif"
    plain = "{i}.a{it.marks.map(mark => "{Char(mark)}").join("")}b.gif"
    is_same = not it.marks.any(mark => mark is '/' | '\\' | '?' | '#' | '%' | ';')
    name = if it.is_listed_plainly and is_same { plain } else { escaped }
    status = if it.fate == :refused { 404 } else { 200 }
    references.push(escaped)
    if it.fate != :missing {
      listing.add("{host}/d/{name}\t2005-03-01\t90\tc{i}\t{status}\n")
    }
  }

  sheet = merged("{host}/d/page.html,2004-03-01,900,aa,{references.join(" ")}", listing)
  page = rows_of(sheet).last() else panic("the page is kept")
  expect page[5].contains("mixed") == pieces.any(it => it.fate == :listed)
  expect page[5].contains("incomplete") == pieces.any(it => it.fate != :listed)
  expect rows_of(merged(sheet, "")).map(row => row[..6]) == rows_of(sheet).map(row => row[..6])
}

test "an escaped address doesn't paste back as one of the Wayback Machine's" {
  sheet = merged("/web/2004/http%3A//club.org/a.gif,2004-03-01,90,aa", "")
  expect rows_of(merged(sheet, ""))[0][0] == rows_of(sheet)[0][0]
}
