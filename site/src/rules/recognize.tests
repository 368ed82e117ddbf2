import ./helpers { crawls_from }

// Each row has an address, a size and a fingerprint, and may have a status, title, type and marks.
fn judged(rows: [Str], verdicts: Verdicts) -> List<Capture> {
  lines = rows.map(row => "2004-03-01,{row}").join("\n")
  crawls = crawls_from("time,address,size,fingerprint,status,title,type,marks\n{lines}", "")
  judge(crawls.captures, "/", verdicts)
}

fn healths(rows: [Str], verdicts: Verdicts = Verdicts {}) -> List<Health> {
  judged(rows, verdicts).map(it => it.health)
}

test "a status gives an error page away" {
  expect healths(["/a,9,a,200", "/b,9,b,404", "/c,9,c,302", "/d,9,d,206", "/e,9,e,-6", "/f,9,f"])
    == [
      :good, :error(:status(404)), :error(:status(302)), :suspect(:status(206)),
      :error(:status(-6)), :good,
    ]
}

test "so does a title, or a page at a picture's address" {
  expect healths([
    "/a,9,a,200,Page not found",
    "/b,9,b,200,404 Squadron",
    "/c.gif,9,c,200,,text/html",
  ]) == [:error(:title), :suspect(:title), :error(:page_as_picture)]
}

test "a copy of an error page is one too, though its server said 200" {
  expect healths(["/a.jpg,9,x,200", "/b,9,x,404"])
    == [:error(:same_as_error("/b")), :error(:status(404))]
}

test "one content at three addresses is an error page, and at two is suspect" {
  expect healths(["/a,9,x", "/b.gif,9,x", "/c,9,x"]).all(it => it == :error(:repeated(3)))
  expect healths(["/a.css,9,x", "/b.gif,9,x", "/c.js,9,x"]).all(it => it == :error(:repeated(3)))
  expect healths(["/a,9,x", "/b,9,x"]).all(it => it == :suspect(:repeated(2)))
}

test "innocent repeats aren't called error pages" {
  expect healths(["/docs/,9,x", "/docs/index.html,9,x"]) == [:good, :good]
  expect healths(["/a,9,x", "/a,9,x", "/a,9,x"]) == [:good, :good, :good]
  expect healths(["/a/dot.gif,9,x", "/b/dot.gif,9,x"]) == [:good, :good]
  expect healths(["/a.gif,9,x", "/b.gif,9,x", "/c.gif,9,x"]).all(it => it == :suspect(:repeated(3)))
  expect healths(["/a.css,0,x", "/b,0,x,404"])[0] == :suspect(:empty)
}

test "a front page that stands in for missing pages is only a suspect there" {
  expect healths(["/,9,x", "/a,9,x", "/b,9,x"])
    == [:suspect(:repeated(3)), :error(:repeated(3)), :error(:repeated(3))]
}

test "a copy under a quarter of a good one's size is suspect" {
  expect healths(["/a,4000,x", "/a,999,y", "/a,1000,z"])
    == [:good, :suspect(:shrunken(4000)), :good]
  expect healths(["/a,90000,x,404", "/a,500,y"])[1] == :good
}

test "the volunteer's verdict overrules the signs, wherever that content is" {
  var verdicts = Verdicts {}
  verdicts.by_content["x"] = :real
  verdicts.by_content["y"] = :error
  expect healths(["/a,9,x,404", "/b,9,x", "/c,9,y"], verdicts: verdicts)
    == [:good, :good, :error(:marked_by_hand)]
}

test "a web page served as another kind of file is suspect, and doesn't make the real one so" {
  ending = each("css", "js", "pdf", "doc", "zip", "swf", "mp3", "wav", "mid")
  is_in_capitals = each(false, true)
  query = each("", "?from=/a.html")
  media_type = each("text/html", "Text/HTML; charset=utf-8")
  address = "/a.{if is_in_capitals { ending.upper_ascii() } else { Text(ending) }}{query}"
  expect healths(["{address},900,x", "{address},5000,y,200,,{media_type}"])
    == [:good, :suspect(:page_as_asset)]
}

test "its type is the evidence against it, unless it's an error page on other evidence" {
  for rest in ["0,x,200,", "9,x,206,", "9,x,200,Under construction"] {
    expect healths(["/a.css,{rest},text/html"]) == [:suspect(:page_as_asset)]
  }

  css = "/a.css,9,x,200,,text/html"
  expect healths([css, "/b,9,x"]) == [:suspect(:page_as_asset), :suspect(:repeated(2))]
  expect healths([css, "/b,9,x", "/c,9,x"])[0] == :error(:repeated(3))
  expect healths([css, "/b,9,x,404"])[0] == :error(:same_as_error("/b"))
  expect healths(["/a.css,9,x,404,,text/html"]) == [:error(:status(404))]
}

test "a web page at any other ending is good" {
  for address in ["/a.do", "/a.docx", "/a.mjs", "/a.txt", "/get?a.pdf", "/a.zip/", "/pdf"] {
    expect healths(["{address},9,x,200,,text/html"]) == [:good]
  }
}

// The verdicts once `verdict` has been passed on the first row's copy.
fn said_of_first(rows: [Str], verdict: Verdict) -> Verdicts {
  var verdicts = Verdicts {}
  verdicts.set(judged(rows, verdicts)[0].subject(), verdict)
  verdicts
}

test "a verdict keeps to its side of the front page when the inventories are edited" {
  by_hand = Health.error(:marked_by_hand)
  alone = "/,9,x,200,Under construction"
  expect healths([alone, "/a,9,x", "/b,9,x"], verdicts: said_of_first([alone], :real))
    == [:good, :error(:repeated(3)), :error(:repeated(3))]
  expect healths(["/,9,x"], verdicts: said_of_first(["/a,9,x", "/,9,x"], :error)) == [:good]
  expect healths(["/,9,x"], verdicts: said_of_first(["/,9,x", "/a,9,x"], :error)) == [by_hand]
}

test "/index.html is the front page too, unless it was refused" {
  rows = ["/,9,x", "/index.html,9,x", "/default.asp,9,x,404"]
  expect healths(rows, verdicts: said_of_first(rows, :real)) == [:good, :good, :error(:status(404))]
}

// What README.md says of each address, written out so that the model below shares no code.
table Spot  | address: Str     | stem: Str | sort: Str {
  front     | "/"              | "front"   | "page"
  index     | "/index.html"    | "front"   | "page"
  article   | "/a.html"        | "a"       | "page"
  printable | "/a.html?print"  | "a"       | "page"
  visit     | "/a.html;sid=1"  | "a"       | "page"
  stamped   | "/s.css;v=1.2"   | "s"       | "asset"
  tracked   | "/bar.gif;sid=1" | "bar"     | "picture"
  style     | "/s.css"         | "s"       | "asset"
  dot       | "/dot.gif"       | "dot"     | "picture"
  bar       | "/bar.gif"       | "bar"     | "picture"
  logo      | "/logo.gif"      | "logo"    | "picture"
}

table Facts | size: Int | rest: Str {
  bare      | 4000      | ",,"
  titled    | 4000      | "200,Our club,"
  a_quarter | 1000      | "200,,"
  less      | 999       | "200,,"
  empty     | 0         | "200,,"
  html      | 4000      | "200,,text/html"
  partial   | 90000     | "206,,"
  odd_title | 4000      | "200,Under construction,"
  moved     | 4000      | "301,,"
  parked    | 90000     | "200,Domain for sale,"
}

table Marks | written: Str {
  blank     | ""
  harmless  | "mixed; incomplete; unchecked; unsuspected; front page"
  doubted   | "mixed; suspect"
  condemned | "incomplete; error page"
}

type Content = Int where 0 <= it <= 3
data Line { spot: Spot, facts: Facts, content: Content, marks: Marks }

fn gives_itself_away(line: Line) -> Bool {
  line.facts is :moved | :parked
    or line.marks == :condemned
    or (line.facts == :html and line.spot.sort == "picture")
}

fn grade_apart_from_size(line: Line, lines: [Line]) -> Str {
  if gives_itself_away(line) { return "error" }
  if line.facts == :empty { return "suspect" }

  same = lines.filter(it => it.content == line.content)
  stems = Set.of(same.map(it => Text(it.spot.stem))).size
  is_unlikely = same.any(it => it.spot.sort == "page" or it.spot.sort != line.spot.sort)
  if same.any(gives_itself_away) or (is_unlikely and stems >= 3) {
    return if line.spot.stem == "front" { "suspect" } else { "error" }
  }

  is_repeated = (is_unlikely and stems == 2) or Set.of(same.map(it => it.spot)).size >= 3
  twins = same.filter(it => it.spot == line.spot)
  is_mislabeled = twins.any(it => it.facts == :html and it.spot.sort == "asset")
  is_doubted = twins.any(it => it.marks == :doubted)
  if is_repeated or is_mislabeled or is_doubted or line.facts is :partial | :odd_title {
    "suspect"
  } else {
    "good"
  }
}

fn grade(line: Line, lines: [Line]) -> Text {
  good = lines.filter(it => it.spot == line.spot and grade_apart_from_size(it, lines) == "good")

  // Crawlers count sizes differently, so a copy that's identical to the largest isn't cut short.
  is_dwarfed = good.sorted_by(it => -it.facts.size).first() is some(largest)
    and largest.content != line.content
    and line.facts.size * 4 < largest.facts.size
  if good.has(line) and is_dwarfed { "suspect" } else { grade_apart_from_size(line, lines) }
}

test "each copy is good, a suspect or an error page, just as a plain model says" (
  drawn: [Line; 6],
  has_marks: Bool,
) {
  // Most marks outweigh the weaker signs, so some crawls have none.
  lines = drawn.map(it => if has_marks { it } else { Line { ..it, marks: :blank } })
  rows = lines.map(
    it => "{it.spot.address},{it.facts.size},{it.content},{it.facts.rest},{it.marks.written}"
  )
  found = healths(rows.map(row => row[..]))
  expect lines.map(line => grade(line, lines)) == found.map(health => match health {
    :good => Text("good")
    :suspect(_) => "suspect"
    :error(_) => "error"
    :late => "late"
  })
}
