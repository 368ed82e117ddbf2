fn readings(text: Str) -> List<Reading> { read(text).map(line => line.reading) }

test "a line is refused with its reason, and the other lines still count" {
  home = "//old.example/ann/"
  expect readings("""
    /ann/
    old.example/ann/
    https://www.old.example/ann
    old.example/ann/photos/
    old.example
    old.example/anna/
    mirror.example/?site=ann
    new.example
    """)
    == [
      :refused(:no_host), :place(home), :refused(:equals(home)), :refused(:lies_inside(home)),
      :refused(:contains(home)), :place("//old.example/anna/"), :refused(:has_query),
      :place("//new.example/"),
    ]
}

test "a place matches as addresses do, with or without its last slash" {
  start = each(
    "old.example/~ann",
    "  HTTPS://WWW.Old.Example:443/%7eann",
    "//old.example/bob/../~ann",
    `old.example\~ann`,
    "https://web.archive.org/web/2004/http://old.example/~ann",
  )
  end = each("", "/", `\`, "#top", "/?", "/#a?b", " \r\n\n")
  expect readings("\n{start}{end}") == [:place("//old.example/~ann/")]
}

test "places that a server could tell apart stay apart" {
  expect readings("a.example/ann\na.example/Ann\na.example:8080\nimg.a.example\nftp://a.example")
    == [
      :place("//a.example/ann/"), :place("//a.example/Ann/"), :place("//a.example:8080/"),
      :place("//img.a.example/"), :place("ftp://a.example/"),
    ]
}

test "a folder, a file or a scheme isn't a host" {
  written =
    each("ann", "ann/b.c/", "index.html", "v1.2/", "/", "//", "http://", "file:///C:/", "#", "?a")
  expect readings(written) == [:refused(:no_host)]
}

test "any place ends with a slash, and has no query" (text: Text) {
  for start in ["", "a.example", "a.example/", "http://", "ftp://a/"] {
    for reading in readings("{start}{text}") {
      if reading is :place(place) { expect place.ends_with("/") and not place.has('?') }
    }
  }
}
