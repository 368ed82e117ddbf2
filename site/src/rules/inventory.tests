import time

fn front_page(line: Int) -> Entry {
  Entry {
    line,
    address: "/index.html",
    time: time.parse("2004-03-01T12:30:00Z") else panic("that's a time"),
    size: 5120,
    fingerprint: "ab12",
    embeds: [Word { text: "a.css" }, Word { text: "/b.gif" }],
  }
}

// The same, from an inventory that has no column of embeds.
fn without_embeds(line: Int) -> Entry {
  Entry { ..front_page(line), embeds: [], has_embeds_column: false }
}

fn texts(words: [Word]) -> List<Text> { words.map(word => word.text) }

test "a line needs no headings, whatever separates its cells" {
  for line in [
    "/index.html,2004-03-01 12:30,5120,ab12,a.css /b.gif",
    "/index.html, 2004-03-01 12:30, 5120, ab12, a.css, /b.gif",
    `/index.html,2004-03-01 12:30,"5,120",ab12,"a.css,/b.gif"`,
    "/index.html\t2004-03-01 12:30\t5120\tab12\ta.css; /b.gif",
    "/index.html;2004-03-01 12:30;5120;ab12;a.css|/b.gif",
    "/index.html   20040301123000  5120  ab12  a.css /b.gif data:image/gif;base64,R0lG",
    "/index.html 20040301123000 5120 ab12 a.css,/b.gif,,",
    "/index.html 2004-03-01 12:30 5120 ab12 a.css /b.gif",
  ] {
    var inventory = read(line)
    for edit entry in inventory.entries {
      for edit word in entry.embeds { word.gap = " " }
    }

    expect inventory == Inventory { entries: [front_page(1)] }
  }
}

test "headings put the columns in any order, and add more" {
  text = """
    \u{feff}# Saved from the club's old laptop
    Digest,Notes,URL,Embedded files,Capture time,Bytes,Status,Title
    ,,,,,,,
    ab12,fine,/index.html,a.css /b.gif,2004-03-01T12:30Z,5120,200 OK,"Home, sweet home"
    """
  expect read(text)
    == Inventory { entries: [Entry { ..front_page(4), status: 200, title: "Home, sweet home" }] }
}

// `has_title` puts the title last, where it needs no quotes. `turns` moves the other columns along.
data Shape {
  mark: Delimiter,
  turns: u8,
  splits_time: Bool,
  splits_embeds: Bool,
  has_embeds: Bool,
  has_title: Bool,
}

table Delimiter | written: Str {
  comma         | ","
  semicolon     | ";"
  tab           | "\t"
}

// The headings and the cells of the front page's line.
fn columns_in(shape: Shape) -> List<(Text, Text)> {
  var all: List<(Text, Text)> = [("url", "/index.html"), ("size", "5120"), ("hash", "ab12")]
  if shape.splits_time {
    all.extend([("date", "2004-03-01"), ("time", "12:30")])
  } else {
    all.push(("time", "2004-03-01 12:30"))
  }

  if shape.has_embeds and shape.splits_embeds {
    all.extend([("assets", "a.css"), ("resources", "/b.gif")])
  } else if shape.has_embeds {
    all.push(("embeds", "a.css /b.gif"))
  }

  first = Int(shape.turns) % all.size
  all[first..] + all[..first]
}

test "every cell counts, whatever the columns are" (shape: Shape) {
  mark = shape.mark.written
  var all = columns_in(shape)
  title = if not shape.has_title {
    ""
  } else if shape.has_embeds {
    "Home"
  } else {
    "Home{mark} sweet home"
  }

  if shape.has_title { all.push(("title", title)) }
  text = "{all.map(it => it.0).join(mark)}\n{all.map(it => it.1).join(mark)}"
  [entry] = read(text).entries else panic("it has one capture")
  expect Entry { ..entry, embeds: [], title: "" }
    == Entry { ..without_embeds(2), has_embeds_column: shape.has_embeds }
  expect entry.title == title.replace(mark, "")
  expect texts(entry.embeds).sorted()
    == if shape.has_embeds { texts(front_page(2).embeds).sorted() } else { [] }

  // One more cell has to change the entry, or be reported.
  expect read("{text}{mark}c.gif").entries != [entry]
}

test "headings behind a # are read as they would be without it" (shape: Shape) {
  mark = shape.mark.written
  all = columns_in(shape)
  (headings, line) = (all.map(it => it.0).join(mark), all.map(it => it.1).join(mark))
  for hash in ["#", "# ", " ## ", "#\t"] {
    for before in ["", "# By Ann\n", "Here is my list\n", "# hash,size,time,url\n"] {
      rest = "{headings}\n# time and size of each address\n{line}"
      expect read("{before}{hash}{rest}") == read("{before}{rest}")
    }
  }
}

table Row         | written: Str                                | is_comment: Bool {
  plain_capture   | "/a.html,2004-03-01,10,ff,404"              | false
  wordy_capture   | "/b.html,2004-03-01,10,ee,,a date and path" | false
  plain_headings  | "url,time,size,hash,title"                  | false
  hidden_headings | "# url,time,size,hash,status,title"         | true
  no_address      | "# name,time,size,hash,status"              | true
  no_time         | "# url,when,size,hash,status"               | true
  no_size         | "# url,time,weight,hash,status"             | true
  no_fingerprint  | "# url,time,size,id,status"                 | true
}

test "any other line that begins with # is a comment" (rows: [Row; 5]) {
  first_capture = rows.find_where(row => row is :plain_capture | :wordy_capture) else rows.size
  lines = List.filled_by(rows.size, i => {
    is_headings =
      rows[i] == :hidden_headings and i < first_capture and not rows.has(:plain_headings)
    if is_headings {
      rows[i].written[2..]
    } else if rows[i].is_comment {
      ""
    } else {
      rows[i].written
    }
  })

  expect read(rows.map(row => row.written).join("\n")) == read(lines.join("\n"))
}

test "a date and its time of day are joined, in spaces or in digits too" {
  text = each(
    "url date time size hash\n/index.html 2004-03-01 12:30 5120 ab12",
    "url,date,time,size,hash\n/index.html,20040301,123000,5120,ab12",
  )
  expect read(text) == Inventory { entries: [without_embeds(2)] }
}

test "a note that comes last may have commas, and a full time outranks a date" {
  text = "url,date,timestamp,size,hash,notes\n/index.html,2004-03-01,2004-03-01 12:30,5120,ab12,old, but fine"
  expect read(text) == Inventory { entries: [without_embeds(2)] }
}

table Title | written: Str               | as_read: Str {
  plain     | "Home"                     | "Home"
  quoting   | "A 5\" pipe; \"new\", too" | "A 5\" pipe; \"new\", too"
  broken    | "Page not\nfound"          | "Page not found"
  padded    | "\n  # 1 \"fan\"\n\n"      | "# 1 \"fan\""
}

test "whatever a CSV writer quotes is read back" (
  shape: Shape,
  titles: [Title; 3],
  is_title_first: Bool,
) {
  columns = columns_in(Shape { ..shape, has_embeds: true, splits_embeds: false })
  at = if is_title_first { 0 } else { columns.size }
  var sheet = csv.Writer.for_programs(csv.Separator(shape.mark.written[0]))
  var headings = columns.map(it => it.0), expected = List<Entry>(), line = 2
  headings.insert(at, "title")
  sheet.write_row(headings)
  for title in titles {
    var cells = columns.map(it => it.1.replace(" /", "\n/"))
    cells.insert(at, title.written)
    sheet.write_row(cells)
    expected.push(Entry { ..front_page(line), title: title.as_read })
    line += 1 + cells.join("").bytes.count(byte => byte == '\n')
  }

  expect read(sheet.take_text()) == Inventory { entries: expected }
}

test "stray quotes swallow no capture" (quotes: [Bool; 6]) {
  marks = quotes.map(is_there => if is_there { Text("\"") } else { "" })
  lines = [0, 1, 2].map(i => "/{i},2004-03-01,1,ff,{marks[2 * i]}a.gif{marks[2 * i + 1]}")
  expect read(lines.join("\n")).entries.map(it => it.address) == ["/0", "/1", "/2"]
}

type Code = Int where 100 <= it <= 599

test "a status is read from its code, whatever is round it" (code: Code) {
  for written in ["{code}", "{code}.0", "{code}: gone", "HTTP/1.1 {code} Gone", "HTTP/2 {code}"] {
    inventory = read("url,time,size,hash,status\n/a,2004-03-01,1,ff,{written}")
    expect inventory.entries.map(it => it.status) == [some(code)]
  }
}

test "a status with no code is reported, unless it's OK or blank" {
  inventory = read(
    "url,time,size,hash,status\n"
      + ["OK", "-", "timed out"].map(status => "/a,2004-03-01,1,ff,{status}\n").join("")
  )
  expect inventory.entries.map(it => it.status) == [some(200), none]
  expect inventory.problems.map(it => it.reason)
    == ["“timed out” isn't a status such as 200 or 404."]
}

test "a CDX index is read in both of its usual widths" {
  start = "com,example)/index.html 20040301123000 /index.html text/html 200 ab12"
  expected = Entry { ..without_embeds(2), status: 200, media_type: "text/html" }
  expect read("\r\n{start} 5120").entries == [expected]
  expect read(" CDX N b a m s k r M S V g\r{start} - - 5120 77 a.warc.gz").entries == [expected]
}

test "a bad line is reported with its addresses, and spoils no other" {
  text = """
    /a.html,last spring,10,ff,a.gif
    /b.html,2004-03-01,big,ff
    /c.html,2004-03-01,10,-
    Here is what I found
    "/d.html,2004-03-01
    /index.html,2004-03-01 12:30,5120,ab12,a.css /b.gif
    """
  inventory = read(text)
  expect inventory.entries == [front_page(6)]
  expect inventory.problems.map(it => (it.line, it.reason)) == [
    (1, "“last spring” isn't a time such as 2004-03-01 12:30."),
    (2, "“big” isn't a size in bytes."),
    (3, "It has no fingerprint."),
    (4, "“is” isn't a time such as 2004-03-01 12:30."),
    (5, "It has no size."),
  ]
  expect inventory.problems[0].address == "/a.html"
    and texts(inventory.problems[0].embeds) == ["a.gif"]
  expect inventory.problems[3].address is none
}

// Each line's address and embeds, whether or not it could be read.
fn named_in(text: Str) -> List<(Text?, List<Text>)> {
  inventory = read(text)
  inventory.entries.map(it => (some(it.address), texts(it.embeds)))
    + inventory.problems.map(it => (it.address, texts(it.embeds)))
}

type Damage = sound | bad_time | bad_size | no_fingerprint

test "a capture's line always gives its address and embeds" (mark: Delimiter, damage: Damage) {
  time = if damage == :bad_time { "soon" } else { "2004-03-01" }
  size = if damage == :bad_size { "big" } else { "10" }
  fingerprint = if damage == :no_fingerprint { "" } else { "ff" }
  for address in ["/index.html", "club.org", "about", "?page=2"] {
    line = [address, time, size, fingerprint, "a.css /b.gif"].join(mark.written)
    named: List<(Text?, List<Text>)> = [(some(Text(address)), texts(front_page(1).embeds))]
    expect named_in(line) == named
    for (heading, first) in [("title", "#1 fan"), ("title", "CDX player"), ("notes", "# 7")] {
      headings = [heading, "url", "time", "size", "hash", "embeds"].join(mark.written)
      expect named_in("{headings}\n# A comment, by Ann\n{first}{mark.written}{line}") == named
    }
  }
}

test "so does one whose title sounds like headings" (mark: Delimiter, damage: Damage) {
  time = if damage == :bad_time { "soon" } else { "2004-03-01" }
  size = if damage == :bad_size { "big" } else { "10" }
  fingerprint = if damage == :no_fingerprint { "" } else { "ff" }
  headings = ["url", "time", "size", "hash", "title"].join(mark.written)
  for title in ["Each url and time", "A date and path to go", "url time size hash"] {
    line = ["/a.html", time, size, fingerprint, title].join(mark.written)
    expect named_in("{headings}\n{line}\n{line}") == [(some("/a.html"), []), (some("/a.html"), [])]
  }
}

test "so does a CDX line, however wide it is" {
  start = "com,example)/index.html 20040301123000 /index.html text/html 200 ab12"
  expect named_in(start + " -".repeat(each(0..=7))) == [(some("/index.html"), [])]
}

test "a bracket in an address doesn't make a line a CDX one" {
  expect named_in("/a(1)/b.html 20040301123000 10 ff c d e")
    == [(some("/a(1)/b.html"), ["c", "d", "e"])]
}

test "a capture that's commented out stays out, unless a title or a note comes first" {
  expect read("#/a,2004-03-01,1,ff\nurl,time,size,hash\n#/b,2004-03-01,1,ff") == Inventory {}
}

test "embedded files that spill into the next column aren't silently lost" {
  inventory = read("url,time,Size (bytes),hash,embeds,title\n/a,2004-03-01,1,ff,a.gif,b.gif,Home")
  expect inventory.problems.map(it => it.reason) == ["It has more cells than there are headings."]
  expect read(
    "url,time,Size (bytes),hash,embeds,title\n/a,2004-03-01,1,ff,a.gif,Home,,"
  ).entries.size == 1
}

expect split_embeds("/img/a,b.gif") == ["/img/a,b.gif"]
expect split_embeds("/img/a,b.gif, c.gif ,/d,e.gif") == ["/img/a,b.gif", "c.gif", "/d,e.gif"]

table Sample     | written: Str                 | is_file: Bool {
  plain          | "a.gif"                      | true
  with_query     | "/img/b.php?size=2"          | true
  with_session   | "c.gif;jsessionid=1F"        | true
  counter        | "Count.cgi?df=a.dat|dd=C"    | true
  blank_frame    | "about:blank"                | false
  script         | "javascript:void(0)"         | false
  inline_drawing | "data:image/svg+xml,%3Cpath%20d='M1.5,2.5,3'/%3E" | false
  inline_picture | "data:image/gif;base64,R0lG" | false
}

test "any two references are told apart, whatever separates them" {
  pair = [each(Sample.all), each(Sample.all)]
  mark = each(" ", ";", "; ", "|", ",", ", ")
  expect split_embeds(pair.map(it => it.written).join(mark))
    == pair.filter(it => it.is_file).map(it => Text(it.written))
}

test "any cell of embeds has words" (written: Text) {
  expect texts(words_of(written)) == split_embeds(written)
}

test "no text makes the reader panic" (text: Text) { _ = read(text) }
