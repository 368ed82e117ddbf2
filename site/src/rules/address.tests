const home = "example.com"

test "the usual spellings of one address agree" {
  for written in [
    "http://example.com/~ann/a.html",
    "HTTPS://WWW.Example.com:443/%7eann/a.html#top",
    "example.com:80/~ann/./b/../a.html?",
    "//example.com/~ann/a.html",
    "http://example.com//~ann/a.html",
    "/~ann/a.html",
    "~ann/a.html",
    "https://web.archive.org/web/20040301120000id_/http://www.example.com/~ann/a.html",
  ] {
    expect spell(written, home) == "/~ann/a.html"
  }
}

test "addresses that a server could tell apart stay apart" {
  expect spell("http://example.com/A.html", home) == "/A.html"
  expect spell("http://example.com/a?page=2", home) == "/a?page=2"
  expect spell("http://example.com/a%2fb", home) == "/a%2Fb"
  expect spell("http://example.com:8080/a", home) == "//example.com:8080/a"
  expect spell("http://img.example.com/a", home) == "//img.example.com/a"
}

test "escaped punctuation matches its plain form in a path, unless that has a meaning there" {
  for byte in u8(33)..=126 {
    (plain, escaped) = ("{Char(byte)}", "%{byte.hex(2)}")
    has_meaning = byte is '/' | '\\' | '?' | '#' | ';'
    for start in ["/", "/my old/", "http://cdn.net/", "ftp://cdn.net/", "file:///C:/"] {
      (one, other) = (spell("{start}x{plain}y.gif", home), spell("{start}x{escaped}y.gif", home))
      if byte != '%' { expect (one == other) == not has_meaning }
      expect spell(one, home) == one and spell(other, home) == other
    }

    expect spell("/a?x{escaped}y", home) == "/a?x{escaped}y"
  }
}

expect spell("/a%2528.gif", home) == "/a%2528.gif"
expect spell("/a(1)?b=(1),%28|", home) == "/a(1)?b=(1),%28|"

table Segment | written: Str {
  plain       | "docs"
  script      | "index.php"
  version     | "v1.2"
  year        | "2004"
  archive     | "docs/web.archive.org/web/2004"
  query       | "out.php?to=http://web.archive.org/web/2004/http://example.com"
}

test "a path is its own address, whatever is in it" (segments: [Segment; 3]) {
  path = "/{segments.map(it => it.written).join("/")}"
  for site in ["example.com", "example.pl", "example.co.uk", "10.0.0.7"] {
    for start in ["", site, "http://{site}", "https://web.archive.org/web/2004/http://{site}"] {
      expect spell("{start}{path}", site) == path and spell(start, site) == "/"
    }

    expect spell(path[1..], site) == path
  }
}

expect spell("www.example.com", home) == "/"
expect spell("about.html", home) == "/about.html"
expect spell("/my photo.jpg", home) == spell("/my%20photo.jpg", home)
expect spell("dns:example.com", home) == "dns:example.com"

expect resolve("../img/a.gif", "/docs/old/page.html", home) == "/docs/img/a.gif"
expect resolve("font.woff", "//cdn.net/css/a.css", home) == "//cdn.net/css/font.woff"
expect resolve("http://www.example.com/a.gif", "//cdn.net/a.css", home) == "/a.gif"
expect resolve("//cdn.net/a.js", "file:///C:/a.html", home) == "//cdn.net/a.js"

expect guess_home([["http://cdn.net/a", "www.example.com/a", "https://example.com/b"]]) == home
expect guess_home([["/a", "b.html"]]) == ""
expect guess_home([["/a", "http://cdn.net/a"], []]) == ""
expect guess_home([["example.com/a"], ["cdn.net/a"]]) == home

expect full_url("/a", home) == "http://example.com/a"
expect full_url("//cdn.net/a", "") == "http://cdn.net/a"
expect full_url("/a", "") is none

test "any text has a spelling" (written: Text, base: Text) {
  _ = resolve(written, spell(base, home), home)
}

// Choices are respelled as they're read, which mustn't move a new one off its address.
test "respelling leaves a spelling as it is" (text: Text) {
  for start in [
    "", "/", "/a%28,", "//www.www.a.net/,", "http://a,b/,", "ftp://a%40b@c/%28", "c:,",
  ] {
    spelled = spell("{start}{text}", home)
    expect respell(spelled) == spelled
  }
}
