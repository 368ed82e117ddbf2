const site_host = "example.com"

test "the usual spellings of one address agree" {
  for written in [
    "http://example.com/~ann/a.html",
    "HTTPS://WWW.Example.com:443/%7eann/a.html#top",
    "example.com:80/~ann/./b/../a.html?",
    "//example.com/~ann/a.html",
    "http://example.com//~ann/a.html",
    "/~ann/a.html",
    "~ann/a.html",
    "https://web.archive.org/web/20040301120000id_/http://www.example.com/~ann/a.html",
  ] {
    expect spell(written, site_host) == "/~ann/a.html"
  }
}

test "addresses that a server could tell apart stay apart" {
  expect spell("http://example.com/A.html", site_host) == "/A.html"
  expect spell("http://example.com/a?page=2", site_host) == "/a?page=2"
  expect spell("http://example.com/a%2fb", site_host) == "/a%2Fb"
  expect spell("http://example.com:8080/a", site_host) == "//example.com:8080/a"
  expect spell("http://img.example.com/a", site_host) == "//img.example.com/a"
}

test "escaped punctuation matches its plain form in a path, unless that has a meaning there" {
  for byte in u8(33)..=126 {
    (plain, escaped) = ("{Char(byte)}", "%{byte.hex(2)}")
    has_meaning = byte is '/' | '\\' | '?' | '#' | ';'
    for start in ["/", "/my old/", "http://cdn.net/", "ftp://cdn.net/", "file:///C:/"] {
      (one, other) =
        (spell("{start}x{plain}y.gif", site_host), spell("{start}x{escaped}y.gif", site_host))
      if byte != '%' { expect (one == other) == not has_meaning }
      expect spell(one, site_host) == one and spell(other, site_host) == other
    }

    expect spell("/a?x{escaped}y", site_host) == "/a?x{escaped}y"
  }
}

expect spell("/a%2528.gif", site_host) == "/a%2528.gif"
expect spell("/a(1)?b=(1),%28|", site_host) == "/a(1)?b=(1),%28|"

table Segment | written: Str {
  plain       | "docs"
  script      | "index.php"
  version     | "v1.2"
  year        | "2004"
  archive     | "docs/web.archive.org/web/2004"
  query       | "out.php?to=http://web.archive.org/web/2004/http://example.com"
}

test "a path is its own address, whatever is in it" (segments: [Segment; 3]) {
  path = "/{segments.map(it => it.written).join("/")}"
  for site in ["example.com", "example.pl", "example.co.uk", "10.0.0.7"] {
    for start in ["", site, "http://{site}", "https://web.archive.org/web/2004/http://{site}"] {
      expect spell("{start}{path}", site) == path and spell(start, site) == "/"
    }

    expect spell(path[1..], site) == path
  }
}

expect spell("www.example.com", site_host) == "/"
expect spell("about.html", site_host) == "/about.html"
expect spell("/my photo.jpg", site_host) == spell("/my%20photo.jpg", site_host)
expect spell("dns:example.com", site_host) == "dns:example.com"

expect resolve("../img/a.gif", "/docs/old/page.html", site_host) == "/docs/img/a.gif"
expect resolve("font.woff", "//cdn.net/css/a.css", site_host) == "//cdn.net/css/font.woff"
expect resolve("http://www.example.com/a.gif", "//cdn.net/a.css", site_host) == "/a.gif"
expect resolve("//cdn.net/a.js", "file:///C:/a.html", site_host) == "//cdn.net/a.js"

expect guess_host([["http://cdn.net/a", "www.example.com/a", "https://example.com/b"]]) == site_host
expect guess_host([["/a", "b.html"]]) == ""
expect guess_host([["/a", "http://cdn.net/a"], []]) == ""
expect guess_host([["example.com/a"], ["cdn.net/a"]]) == site_host

expect full_url("/a", site_host) == "http://example.com/a"
expect full_url("//cdn.net/a", "") == "http://cdn.net/a"
expect full_url("/a", "") is none

test "any text has a spelling" (written: Text, base: Text) {
  _ = resolve(written, spell(base, site_host), site_host)
}

// Choices are respelled as they're read, which mustn't move a new one off its address.
test "respelling leaves a spelling as it is" (text: Text) {
  for start in [
    "", "/", "/a%28,", "//www.www.a.net/,", "http://a,b/,", "ftp://a%40b@c/%28", "c:,",
  ] {
    spelled = spell("{start}{text}", site_host)
    expect respell(spelled) == spelled
  }
}
