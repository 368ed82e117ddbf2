// The proofs begin once the text has been read. These check the same rules from what's pasted.
import ./doubts
import ./helpers { crawls_from, plan_for }
import ./lineup
import ./patches
import ./reasons
import ./timeline

fn plan_of(a: Str, b: Str, given: Places = Places {}, last_day: Date? = none) -> Plan {
  plan_for(crawls_from(a, b, given: given, last_day: last_day))
}

fn kept_at(made: Plan, at: Str) -> Text? { made.outcomes.get(at)?.kept_copy()?.content }

fn marks_at(made: Plan, at: Str) -> Text? {
  report.marks(made, try made.outcomes.get(at)?.kept_copy()).join("; ")
}

const good_page = "/a.html,2004-03-01,10,good"

test "a failure doesn't displace a good copy, however its status is written" {
  status = each("404.0", "HTTP/1.1 404 Not Found", "404: gone", "Not Found", "timed out")
  made = plan_of(good_page, "url,time,size,hash,status\n/a.html,2006-03-01,10,bad,{status}")
  expect kept_at(made, "/a.html") == "good"
}

test "a time of day counts, though it has a column of its own" {
  a = "url,date,time,size,hash,embeds\n/a.html,2004-03-01,01:00,10,aa,b.gif"
  b = "url,date,time,size,hash\n/b.gif,2004-03-01,23:00,10,bb"
  expect plan_for(crawls_from(a, b), limit: 1h).mixed_pages() == ["/a.html"]
}

test "so do the files in a second column of embeds" {
  a = "url,time,size,hash,assets,resources\n/a.html,2004-03-01,10,aa,b.gif,c.gif"
  expect plan_of(a, "/c.gif,2006-03-01,10,cc").mixed_pages() == ["/a.html"]
}

test "embeds that have no heading aren't lost" {
  made = plan_of("url,time,size,hash\n/a.html,2004-03-01,10,aa,b.gif", good_page)
  expect made.holes == ["/b.gif"]
}

test "an error's title is read to its end" {
  bad = each(
    "url,time,size,hash,title\n/a.html,2006-03-01,10,bad,Sorry, page not found",
    "url time size hash title\n/a.html 2006-03-01 10 bad Page not found",
  )
  expect kept_at(plan_of(good_page, bad), "/a.html") == "good"
}

test "a line isn't taken for a comment because of its title" {
  a =
    "title,url,time,size,hash\n#1 fan,/b.html,2004-03-01,10,bb\nCDX player,/c.html,2004-03-01,10,cc"
  expect plan_of(a, good_page).kept == ["/a.html", "/b.html", "/c.html"]
}

test "a damaged line isn't taken for prose because its address is one word" {
  expect plan_of("about,soon,10,bb,b.gif", good_page).holes == ["/about", "/b.gif"]
}

test "a CDX line that has no size is a hole at its own address" {
  cdx = "org,club)/b.html 20040301123000 http://club.org/b.html text/html 200 AB - 77 a.arc.gz"
  expect plan_of(cdx, "club.org{good_page}").holes == ["/b.html"]
}

test "a quoted cell may have line breaks, as a spreadsheet writes them" {
  listed = "/b.html,2004-03-01,10,bb,\"b.gif\nc.gif\"\n/c.gif,2006-03-01,10,cc"
  titled = "url,time,size,hash,title,status\n/a.html,2006-03-01,10,bad,\"\n  Gone\n\",404"
  made = plan_of("{good_page}\n{listed}", titled)
  expect (kept_at(made, "/a.html") else "", made.mixed_pages()) == ("good", ["/b.html"])
}

test "a listed piece counts, though its name has spaces, commas or bars" {
  name = each(
    "about us.jpg",
    "me and my dog at the beach.jpg",
    "http://club.org/a,b.gif",
    "css?family=Arvo|Lato",
  )
  a = "club.org/a.html\t2004-03-01\t10\taa\t{name}\nclub.org/about\t2004-03-01\t10\tbb"
  made = plan_of(a, "{name}\t2006-03-01\t10\tcc")
  expect made.mixed_pages() == ["/a.html"] and made.holes.is_empty()
}

test "an address that mentions the Wayback Machine isn't taken for the one that it mentions" {
  link = "/out.php?to=http://web.archive.org/web/2004/http://club.org/a.html"
  made = plan_of("club.org{good_page}", "{link},2006-03-01,10,link")
  expect made.kept == ["/a.html", link] and kept_at(made, "/a.html") == "good"
}

test "a folder isn't taken for a host, nor the site's name for a file" {
  made = plan_of(
    "club.co.uk,2004-03-01,10,aa\nindex.php/about,2004-03-01,10,bb\nv1.2/c.html,2004-03-01,10,cc",
    "http://club.co.uk/,2004-03-01,10,aa",
  )
  expect made.kept == ["/", "/index.php/about", "/v1.2/c.html"]
}

test "a missing file isn't hidden by one of the same name at the top of the site" {
  made = plan_of("/a/b/c.html,2004-03-01,10,aa,../logo.gif", "/logo.gif,2004-03-01,10,bb")
  expect made.holes == ["/a/logo.gif"]
}

test "a page's pieces are found, though it's on a disk or was written on Windows" {
  (page, reference, piece) = each(
    ("file:///C:/site/a.html", "b.gif", "file:///C:/site/b.gif"),
    ("/a.html", `img\b.gif`, "/img/b.gif"),
    ("club.org/a.html", "/web/2004im_/http://club.org/b.gif", "club.org/b.gif"),
  )
  made = plan_of("{page},2004-03-01,10,aa,{reference}", "{piece},2006-03-01,10,bb")
  expect made.mixed_pages().size == 1 and made.holes.is_empty()
}

test "a web page doesn't displace a picture whose address has a session" {
  at = "/a.gif;jsessionid=1F"
  made =
    plan_of("{at},2004-03-01,10,good", "url,time,size,hash,type\n{at},2006-03-01,10,bad,text/html")
  expect kept_at(made, at) == "good"
}

test "a web page is checked, though its address ends as a script's does" {
  a = "url,time,size,hash,type,embeds\n/tags/node.js,2004-03-01,10,aa,text/html,/b.gif"
  expect plan_of(a, "/b.gif,2006-03-01,10,bb").mixed_pages() == ["/tags/node.js"]
}

test "a marked line doesn't displace a good copy, however its marks are written" {
  separator = each(",", ";", "\t", " ")
  mark = each("suspect", "error page", "Suspect", "ERROR PAGE")
  (headings, cells) = each(
    ("marks", "{mark}"),
    ("Marks", "mixed; {mark}"),
    ("marks", "by Ann, {mark}, mixed"),
    ("marks{separator}marks", "mixed{separator}{mark}"),
  )
  marked = "url,time,size,hash,".replace(",", separator)
    + "{headings}\n"
    + "/a.html,2006-03-01,9000,bad,".replace(",", separator)
    + cells
  expect inventory.read(marked).problems.is_empty()
  expect kept_at(plan_of(marked, good_page), "/a.html") == "good"
}

test "a file at the top of the site isn't taken for a page's lost neighbor" {
  made = plan_of("/photos/a.html,2004-03-01,900,aa,bg.gif", "/bg.gif,2005-03-01,90,bb")
  expect made.kept == ["/bg.gif", "/photos/a.html"]
  expect report.holes(made, _ => "").map(it => "{it.address} {it.needed_by.join(" ")}")
    == ["/photos/bg.gif /photos/a.html"]
  expect marks_at(made, "/photos/a.html") == "incomplete"
}

test "a listing of a folder may still write its references from the top" {
  made = plan_of("photos/a.html,2004-03-01,900,aa,img/bg.gif", "/img/bg.gif,2005-03-01,90,bb")
  expect marks_at(made, "/photos/a.html") == "mixed" and made.holes.is_empty()
}

test "a failure doesn't displace a good copy, though its headings are behind a #" {
  a = "# url,time,size,hash,status\n/a.html,2006-03-01,900,ee,404"
  b = "# time and size of each address\n/a.html,2004-03-01,900,gg"
  made = plan_of(a, b)
  expect kept_at(made, "/a.html") == "gg" and marks_at(made, "/a.html") == ""
  expect made.holes.is_empty()
  expect inventory.read(a).problems.is_empty() and inventory.read(b).problems.is_empty()
}

test "a damaged line isn't taken for headings because of its title" {
  a = """
    url,time,size,hash,title
    /b.html,soon,10,bb,The date and path of the comet
    /c.html,2004-03-01,10,cc,Home
    """
  made = plan_of(a, good_page)
  expect made.kept == ["/a.html", "/c.html"] and made.holes == ["/b.html"]
}

const at_home = places.of("old.example/ann")

test "the home names the site, and a listing of a folder starts from it" {
  b = """
    /ann/img/bg.gif,2005-03-01,90,bb
    http://ads.example/x.gif,2005-03-01,90,xx
    http://ads.example/y.gif,2005-03-01,90,yy
    """
  made = plan_of("photos/a.html,2004-03-01,900,aa,img/bg.gif /pics/dot.gif", b, given: at_home)
  expect made.kept
    == ["//ads.example/x.gif", "//ads.example/y.gif", "/ann/img/bg.gif", "/ann/photos/a.html"]
  expect marks_at(made, "/ann/photos/a.html") == "mixed; incomplete"
  expect made.holes == ["/pics/dot.gif"]
}

test "so do the embeds of a line that has no address" {
  expect plan_of(",2004-03-01,10,ff,a.gif /b.gif", "", given: at_home).holes
    == ["/ann/a.gif", "/b.gif"]
}

test "the front page is in the home's folder, and not at the top of its host" {
  parked =
    ["/", "/ann", "/ann/", "/ann/default.asp", "/ann/b.html"].map(at => "{at},2006-03-01,90,ff")
  expect plan_of(parked.join("\n"), "", given: at_home).kept == ["/ann/", "/ann/default.asp"]
}

const mirrored = places.of("old.example/ann/\nmirror.example/sites/ann", moves_index_pages: true)

test "a reference finds its file at any of the places, whatever is in its name" {
  host = each("new.example", "old.example")
  given = places.of("old.example/my ann\n{host}/her ann", moves_index_pages: true)
  name = each("b.gif", "my old photo.jpg", "index.html old.gif", "index.html?a b")
  start = each("", "/her ann/", "http://old.example/my ann/", "{host}/her ann/")
  folder = each("", "http://{host}/her ann/")
  made = plan_of(
    "http://{host}/her ann/a.html,2004-03-01,10,aa,{start}{name}",
    "{folder}{name},2006-03-01,10,bb",
    given: given,
  )
  expect made.mixed_pages() == ["/my%20ann/a.html"] and made.holes.is_empty()
}

test "a mirror's host isn't taken for a folder, though the file there is missing" {
  a = "/ann/a.html,2004-03-01,10,aa,mirror.example/sites/ann/b.gif mirror.example/c.gif"
  expect plan_of(a, "", given: mirrored).holes == ["//mirror.example/c.gif", "/ann/b.gif"]
}

test "a mirror's error page doesn't displace the home's good copy, nor the other way round" {
  (good, bad) = each(
    ("/ann/d/", "mirror.example/sites/ann/d/index.html"),
    ("mirror.example/sites/ann/d/", "d/index.html"),
  )
  made = plan_of(
    "{good},2004-03-01,10,good",
    "url,time,size,hash,status\n{bad},2006-03-01,10,bad,404",
    given: mirrored,
  )
  expect kept_at(made, "/ann/d/") == "good" and made.holes.is_empty()
}

const ended = Date { year: 2006, month: 6, day: 30 }

test "a capture is late from the first instant of the next day, in UTC" {
  (written, kept) = each(
    ("2006-06-30", "new"),
    ("2006-06-30T23:59:59.999Z", "new"),
    ("2006-07-01T01:59:59+02:00", "new"),
    ("2006-07-01", "good"),
    ("2006-06-30T23:00:00-01:00", "good"),
    ("9999-12-31T23:59:59Z", "good"),
  )
  line = "/a.html,{written},10,new"
  expect kept_at(plan_of(good_page, line, last_day: ended), "/a.html") == kept
  expect kept_at(plan_of(line, good_page, last_day: ended), "/a.html") == kept
  expect kept_at(plan_of(good_page, line, last_day: Date.of(9999, 12, 31)), "/a.html") == "new"
  expect plan_of(good_page, line, last_day: Date.of(0, 1, 1)).holes == ["/a.html"]
}

test "an address that only late lines name is a hole" {
  made = plan_of(good_page, "/spam.html,2009-05-01,10,zz,ad.gif", last_day: ended)
  expect made.kept == ["/a.html"] and made.holes == ["/ad.gif", "/spam.html"]
  expect made.outcomes["/spam.html"] is :hole(:only_late)
}

test "an error page isn't kept in place of a late copy" {
  refused = "url,time,size,hash,status\n/a.html,2004-03-01,10,bad,404"
  made = plan_of(refused, "/a.html,2009-05-01,10,zz", last_day: ended)
  expect made.outcomes["/a.html"] is :hole(:only_errors)
}

test "a mixed page is marked, though only a late copy of it names its pieces" {
  a = "url,time,size,hash\n/a.html,2004-03-01,10,aa\n/b.gif,2005-03-01,10,bb"
  expect marks_at(plan_of(a, "/a.html,2009-05-01,10,aa,b.gif", last_day: ended), "/a.html")
    == "mixed"
  expect marks_at(plan_of(a, "/a.html,2009-05-01,10,zz,b.gif", last_day: ended), "/a.html")
    == "unchecked"
}

test "a late line doesn't change where a reference leads" {
  a = "docs/a.html,2004-03-01,10,aa,logo.gif\nlogo.gif,2005-03-01,10,bb"
  expect marks_at(plan_of(a, "docs/logo.gif,2009-05-01,10,zz", last_day: ended), "/docs/a.html")
    == "mixed"
}

test "nor does it break a tie between two pages" {
  // Both pages are mixed whatever is kept, so the one that's listed first gets the nearer s.css.
  (p, q) = ("/p.html,2004-02-01,10,pp,s.css u.gif", "/q.html,2004-05-01,10,qq,s.css u.gif")
  b = "/s.css,2004-02-01,10,s1\n/s.css,2004-05-01,10,s2\n/u.gif,2003-01-01,10,uu"
  expect kept_at(plan_of("{q}\n{p}", b), "/s.css") == "s2"
  expect kept_at(plan_of("/q.html,2009-05-01,10,zz\n{p}\n{q}", b, last_day: ended), "/s.css")
    == "s1"
}

table Spot | written: Str {
  front    | "/"
  rooted   | "/docs/a.html"
  listed   | "docs/b.html"
  beside   | "/docs/c.gif"
  at_top   | "/c.gif"
}

table Time | written: Str          | is_late: Bool {
  early    | "2004-03-01"          | false
  last     | "2006-06-30 23:59:59" | false
  next     | "2006-07-01"          | true
}

table Facts | written: Str {
  plain     | "900,200"
  large     | "40000,200"
  refused   | "900,404"
}

// As on a real site, identical copies embed the same files.
table Content | embeds: Str {
  aa          | ""
  bb          | "c.gif"
  cc          | "/c.gif /docs/a.html"
}

data Line { spot: Spot, time: Time, facts: Facts, content: Content }

// A line that's struck out is left blank, so that the others keep their numbers.
fn inventory_of(lines: [Line], is_struck: fn(Line) -> Bool) -> Text {
  rows = lines.map(it => {
    if is_struck(it) { return Text("") }
    "{it.spot.written},{it.time.written},{it.facts.written},{it.content.name},{it.content.embeds}"
  })

  "url,time,size,status,hash,embeds\n{rows.join("\n")}"
}

test "late lines might as well be struck out, but for the holes that they name" (
  a: [Line; 4],
  b: [Line; 4],
  era: Era,
) {
  crawls = crawls_from(inventory_of(a, _ => false), inventory_of(b, _ => false), last_day: ended)
  struck =
    crawls_from(inventory_of(a, it => it.time.is_late), inventory_of(b, it => it.time.is_late))
  expect crawls.count_late(:a) == a.count(it => it.time.is_late)
  expect crawls.count_late(:b) == b.count(it => it.time.is_late)

  (files, fewer) = (site.survey(crawls, Verdicts {}), site.survey(struck, Verdicts {}))
  (made, expected) = (plan.make(files, Map(), 720h, era), plan.make(fewer, Map(), 720h, era))
  expect report.merged_csv(made, "") == report.merged_csv(expected, "")
  expect doubts.find(files, Map(), made, 720h) == doubts.find(fewer, Map(), expected, 720h)
  expect lineup.of(files, Verdicts {}).map(it => it.addresses)
    == lineup.of(fewer, Verdicts {}).map(it => it.addresses)
  expect patches.of(files, made, 99).filter(it => fewer.has(it.address))
    == patches.of(fewer, expected, 99)
  for at in made.kept {
    expect reasons.of(made.outcomes[at], files[at], none, era, false)
      == reasons.of(expected.outcomes[at], fewer[at], none, era, false)
    expect timeline.of(at, files, made, 720h) == timeline.of(at, fewer, expected, 720h)
  }

  named = crawls.captures.filter(it => it.is_late()).flat_map(it => it.embeds + [it.address])
  expect Set.of(made.holes) == Set.of(expected.holes + named.filter(at => not made.kept.has(at)))
}
