import ./helpers { crawls_from }

type Host = lamp | ads | cdn
type Spelling = in_full | with_www | bare | archived

// A line with no host gives only its path.
data Line { host: Host?, spelling: Spelling, is_page: Bool }

fn name_of(host: Host) -> Text { "{host.name}.example" }

fn path_of(line: Line) -> Text {
  if line.is_page { "/a.html" } else { "/x.gif" }
}

fn written(line: Line) -> Text {
  host = line.host else return path_of(line)
  bare = "{name_of(host)}{path_of(line)}"
  match line.spelling {
    :in_full => "http://{bare}"
    :with_www => "https://www.{bare}"
    :bare => bare
    :archived => "https://web.archive.org/web/20040301120000/http://{bare}"
  }
}

fn inventory_of(lines: [Line]) -> Text {
  lines.map(line => "{written(line)},2004-03-01,10,ff").join("\n")
}

fn votes_for(host: Host, lines: [Line]) -> Int {
  paths = lines.count(line => line.host is none)
  if lines.size - paths > paths { lines.count(line => line.host == host) } else { 0 }
}

test "only an inventory that mostly gives hosts helps to name the site" (
  a: List<Line>,
  b: List<Line>,
) {
  crawls = crawls_from(inventory_of(a), inventory_of(b))
  votes = Map.of(Host.all, host => (name_of(host), votes_for(host, a) + votes_for(host, b)))
  most = votes.values().max() else panic("there are hosts")
  if most == 0 {
    expect crawls.places.host == ""
  } else {
    expect votes.get(crawls.places.host) == most
  }

  // A path stays a path, and a file from any other host keeps an address of its own.
  expect crawls.captures.map(it => it.address) == (a + b).map(line => match line.host {
    some(host) if name_of(host) != crawls.places.host => "//{name_of(host)}{path_of(line)}"
    else => path_of(line)
  })
}

test "files from elsewhere don't rename a site unless they outnumber its paths" (
  own: List<(Line, Host?)>,
  other: List<Line>,
) {
  paths = own.map(((line, _)) => Line { ..line, host: none })
  strays = own.filter_map(((line, host)) => Line { ..line, host: try host })
  expect crawls_from(inventory_of(strays + paths), inventory_of(other)).places.host
    == crawls_from(inventory_of(paths), inventory_of(other)).places.host
}
