import ./address
import ./helpers { crawls_from }

fn files_of(a: Str, b: Str) -> Files { gather(crawls_from(a, b)) }

test "copies meet under one address, however each crawl spells it" {
  files = files_of("http://www.club.org/a.html,2004-03-01,10,SHA1:FF", "/a.html,2006-03-01,10,ff")
  expect files.keys() == ["/a.html"]
  expect files["/a.html"].map(it => (it.side.letter, it.content)) == [("A", "ff"), ("B", "ff")]
}

test "an address that's only embedded, or is on a bad line, has no copies" {
  files = files_of("/docs/a.html,2004-03-01,10,ff,pic.gif", "/b.html,never,10,ee,c.gif")
  expect files.keys().sorted() == ["/b.html", "/c.gif", "/docs/a.html", "/docs/pic.gif"]
  expect files.count((_, copies) => copies.is_empty()) == 3
}

test "an embedded file is found whether it's written from its page or from the top" {
  files = files_of(
    """
      club.org/docs/a.html,2004-03-01,10,ff,s.css img/b.gif www.club.org/lost.gif
      club.org/docs/s.css,2004-03-01,10,aa
      club.org/s.css,2004-03-01,10,bb
      club.org/img/b.gif,2004-03-01,10,cc
      """,
    "",
  )
  expect files["/docs/a.html"][0].embeds == ["/docs/s.css", "/img/b.gif", "/lost.gif"]
}

test "identical copies share their embedded files, and different ones don't" {
  files = files_of(
    "/a.html,2004-03-01,10,ff,x.gif x.gif",
    "/a.html,2006-03-01,10,ff\n/a.html,2007-03-01,10,ee",
  )
  expect files["/a.html"].map(it => it.embeds.join(" ")) == ["/x.gif", "/x.gif", ""]
}

test "an embedded file may have spaces in its name" {
  files = files_of(
    "/,2004-03-01,10,ff,lost.gif my old photo.jpg b.gif",
    "/my old photo.jpg,2006-03-01,10,ee",
  )
  expect files["/"][0].embeds == ["/lost.gif", "/my%20old%20photo.jpg", "/b.gif"]
}

test "a missing file isn't swallowed by the reference after it" {
  next = each("../../s.css", "http://web.archive.org/web/2004cs_/http://club.org/s.css")
  files = files_of(
    "club.org/a/b/c.html,2004-03-01,10,ff,../../lost.gif {next}",
    "club.org/s.css,2004-03-01,10,ee",
  )
  expect files["/a/b/c.html"][0].embeds == ["/lost.gif", "/s.css"]
}

test "two references aren't joined into the name of a third file" {
  files = files_of(
    "/a/b/c.html,2004-03-01,10,ff,lost.gif ../../s.css\n/a/b/s.css,2004-03-01,10,dd",
    "/s.css,2006-03-01,10,ee",
  )
  expect files["/a/b/c.html"][0].embeds == ["/a/b/lost.gif", "/s.css"]
}

// `from_page` leads there from a page in /a/b/.
table Folder | path: Str | from_page: Str {
  same       | "/a/b/"   | ""
  below      | "/a/b/c/" | "c/"
  above      | "/a/"     | "../"
  top        | "/"       | "../../"
}

type Form = relative | from_top | in_full | archived | rewritten
type Fate = missing | listed | listed_with_a_space
data Reference { folder: Folder, form: Form, fate: Fate }

test "each reference means its own file, however its neighbors are written" (
  references: [Reference; 4],
  is_readable: Bool,
) {
  var written = List<Text>(), meant = List<Text>(), listed = "club.org/,2004-03-01,10,aa\n"
  for i, it in references {
    name = if it.fate == :listed_with_a_space { "my {i}.gif" } else { "{i}.gif" }
    path = "{it.folder.path}{name}"
    meant.push(path.replace(" ", "%20"))
    if it.fate != :missing { listed.add("club.org{path},2004-03-01,10,{i}\n") }
    written.push(match it.form {
      :relative => "{it.folder.from_page}{name}"
      :from_top => path
      :in_full => "http://club.org{path}"
      :archived => "http://web.archive.org/web/2004im_/http://club.org{path}"
      :rewritten => "/web/2004im_/http://club.org{path}"
    })
  }

  time = if is_readable { "2004-03-01" } else { "soon" }
  files = files_of("/a/b/page.html,{time},10,ff,{written.join(" ")}", listed)
  expect files.keys().sorted() == (meant + ["/", "/a/b/page.html"]).sorted()
  if is_readable { expect files["/a/b/page.html"][0].embeds == meant }
}

table Root | written: Str {
  paths    | ""
  web      | "http://club.org"
  ftp      | "ftp://club.org/pub"
  disk     | "file:///C:/site"
  drive    | "C:/site"
}

// `has_namesake` lists a "/0.gif" as well as, or in place of, the "../0.gif" that's meant.
data Link { folder: Folder, is_listed: Bool, has_backslashes: Bool, has_namesake: Bool }

test "a reference that begins at its page leads where a browser would go" (
  root: Root,
  links: [Link; 3],
) {
  var written = List<Text>(), meant = List<Text>(), listed = List<Text>()
  for i, it in links {
    reference = "{if it.folder is :same | :below { "./" } else { "" }}{it.folder.from_page}{i}.gif"
    written.push(if it.has_backslashes { reference.replace("/", `\`) } else { reference })
    meant.push("{root.written}{it.folder.path}{i}.gif")
    if it.is_listed { listed.push(meant[i]) }
    if it.has_namesake and it.folder == :above { listed.push("{root.written}/{i}.gif") }
  }

  page = "{root.written}/a/b/page.html"
  crawls = crawls_from(
    "{page},2004-03-01,10,ff,{written.join(" ")}",
    listed.map(it => "{it},2004-03-01,10,ee").join("\n"),
  )
  expect crawls.captures[0].embeds == meant.map(it => address.spell(it, crawls.places.host))
}

// How a line writes the address /docs/, and whether that begins with a slash or a scheme.
table Start | written: Str             | is_rooted: Bool {
  slash     | "/docs/"                 | true
  backslash | `\docs\`                 | true
  slashes   | "//club.org/docs/"       | true
  web       | "HTTPS://club.org/docs/" | true
  elsewhere | "http://cdn.net/docs/"   | true
  disk      | "file:///C:/docs/"       | true
  folder    | "docs/"                  | false
  colon     | "docs/a:b/"              | false
  host      | "club.org/docs/"         | false
  port      | "club.org:80/docs/"      | false
}

// `from_top` is where it leads if it's read as an inventory's address.
table Written | text: Str             | from_top: Str          | has_host: Bool {
  name        | "bg.gif"              | "/bg.gif"              | false
  dotted      | "./bg.gif"            | "/bg.gif"              | false
  in_folder   | "img/bg.gif"          | "/img/bg.gif"          | false
  mirrored    | "old/club.org/bg.gif" | "/old/club.org/bg.gif" | false
  slash       | "/bg.gif"             | "/bg.gif"              | false
  own_host    | "www.club.org/bg.gif" | "/bg.gif"              | true
  other_host  | "ads.net/bg.gif"      | "//ads.net/bg.gif"     | true
}

test "a namesake at the top only counts from a listing of a folder, or after a host" {
  (start, reference) = (each(Start.all), each(Written.all))
  (is_listed, time) = (each(false, true), each("2004-03-01", "soon"))
  page = address.spell("{start.written}a.html", "club.org")
  in_browser = address.resolve(reference.text, page, "club.org")
  var listed: List<Text> = ["club.org/", "club.org/b.html", "club.org/c.html", reference.from_top]
  if is_listed { listed.push(in_browser) }
  crawls = crawls_from(
    "{start.written}a.html,{time},10,ff,{reference.text}",
    listed.map(it => "{it},2004-03-01,10,ee").join("\n"),
  )

  is_from_top = not is_listed and (reference.has_host or not start.is_rooted)
  meant = if is_from_top { Text(reference.from_top) } else { in_browser }
  found = if time == "soon" { crawls.unread[0] } else { crawls.captures[0].embeds[0] }
  expect found == meant
}

table Gap         | written: Str {
  space           | " "
  spaces          | "  "
  comma           | ","
  comma_and_space | ", "
  semicolon       | ";"
  bar             | "|"
}

type Gaps = List<Gap> where 1 <= it.size <= 7

// With `is_start_listed`, the name's first word is another file's whole name.
data Name { gaps: Gaps, has_dots: Bool, has_query: Bool, is_start_listed: Bool, is_in_full: Bool }

test "a listed file is found by its whole name, whatever is in that" (
  names: [Name; 2],
  between: Gap,
) {
  var written = List<Text>(), listed = List<Text>(), starts = List<Text>()
  for i, it in names {
    start = "n{i}.{if it.has_query { "php?f=a" } else { "gif" }}"
    word = if it.has_dots { "b.gif" } else { "b" }
    name = start + it.gaps.map(gap => "{gap.written}{word}").join("") + ".gif"
    written.push(if it.is_in_full { "http://club.org/docs/{name}" } else { name })
    listed.push("club.org/docs/{name}")
    if it.is_start_listed { starts.push("club.org/docs/{start}") }
  }

  // A comma alone only parts files if every part has a dot.
  mark = if between == :comma { " " } else { between.written }
  files = files_of(
    "club.org/docs/\t2004-03-01\t10\tff\t{written.join(mark)}",
    (listed + starts).map(it => "{it}\t2004-03-01\t10\tee").join("\n"),
  )
  expect files["/docs/"][0].embeds.map(it => files[it].map(found => found.entry.address).join(""))
    == listed
}

test "what a line embeds is remembered though its address is blank" {
  files = files_of(",2004-03-01,10,ff,a.gif\n-,2004-03-01,10,ee,img/b.gif", "")
  expect files.keys() == ["/a.gif", "/img/b.gif"]
  expect files_of("Saved 2004-03-01 by Ann from club.org\n- see the list in notes.txt", "")
    .is_empty()
}

test "so are embedded files that spill into the next columns, but not a title that does" {
  headings = "url,time,size,hash,embeds,title"
  expect files_of("{headings}\n/a,2004-03-01,1,ff,a.gif,b.gif,img/c.gif,Home", "").keys().sorted()
    == ["/a", "/a.gif", "/b.gif", "/img/c.gif"]
  expect files_of("{headings}\n/a,2004-03-01,1,ff,a.gif,Dr. Who, at home", "").keys().sorted()
    == ["/a", "/a.gif"]
}
