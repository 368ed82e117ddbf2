fn readings(text: Str) -> List<Reading> { read(text).map(line => line.reading) }

test "a line is refused with its reason, and the other lines still count" {
  home = "//old.example/ann/"
  expect readings("""
    /ann/
    old.example/ann/
    https://www.old.example/ann
    old.example/ann/photos/
    old.example
    old.example/anna/
    mirror.example/?site=ann
    new.example
    """)
    == [
      :refused(:no_host), :place(home), :refused(:equals(home)), :refused(:lies_inside(home)),
      :refused(:contains(home)), :place("//old.example/anna/"), :refused(:has_query),
      :place("//new.example/"),
    ]
}

test "a place matches as addresses do, with or without its last slash" {
  start = each(
    "old.example/~ann",
    "  HTTPS://WWW.Old.Example:443/%7eann",
    "//old.example/bob/../~ann",
    `old.example\~ann`,
    "https://web.archive.org/web/2004/http://old.example/~ann",
  )
  end = each("", "/", `\`, "#top", "/?", "/#a?b", " \r\n\n")
  expect readings("\n{start}{end}") == [:place("//old.example/~ann/")]
}

test "places that a server could tell apart stay apart" {
  expect readings("a.example/ann\na.example/Ann\na.example:8080\nimg.a.example\nftp://a.example")
    == [
      :place("//a.example/ann/"), :place("//a.example/Ann/"), :place("//a.example:8080/"),
      :place("//img.a.example/"), :place("ftp://a.example/"),
    ]
}

test "a folder, a file or a scheme isn't a host" {
  written =
    each("ann", "ann/b.c/", "index.html", "v1.2/", "/", "//", "http://", "file:///C:/", "#", "?a")
  expect readings(written) == [:refused(:no_host)]
}

test "any place ends with a slash, and has no query" (text: Text) {
  for start in ["", "a.example", "a.example/", "http://", "ftp://a/"] {
    for reading in readings("{start}{text}") {
      if reading is :place(place) { expect place.ends_with("/") and not place.has('?') }
    }
  }
}

test "an address moves to the spelling that it would have at home" {
  (home, mirror) = each(
    ("http://old.example/ann/", "http://mirror.example/sites/ann/"),
    ("http://old.example/", "http://mirror.example/sites/ann/"),
    ("http://old.example/ann/", "http://mirror.example/"),
    ("http://old.example/ann/", "http://old.example/bob/"),
    ("http://old.example/", "ftp://mirror.example/ann/"),
    ("ftp://old.example/ann/", "http://mirror.example/ann/"),
  )
  given = of("{home}\n{mirror}")
  for path in ["", "?a=//b", "d/a b.gif", "d//a.gif", "web/2004/http://club.org/a.gif"] {
    expect given.address_of("{mirror}{path}") == given.spell("{home}{path}")
  }
}

test "moving goes by whole folders" {
  folder = each("http://mirror.example/ann", "http://old.example/bob", "ftp://old.example/ann")
  given = of("old.example/ann\n{folder}")
  for outside in [folder, "{folder}a/", "{folder}?a/", "http://cdn.net/ann/", "/x?{folder}/"] {
    expect given.address_of(outside) == given.spell(outside)
  }
}

expect of("old.example\nnew.example/ann").address_of("new.example/ann//cdn.net/a") == "/cdn.net/a"
expect of("old.example/ann\nclub.co.uk").address_of("Club.co.uk") == "/ann/"

test "the switch moves a file that's named just index.html, on any host" {
  (on, off) = (of("", moves_index_pages: true), of(""))
  for folder in ["/", "/d/", "//cdn.net/", "file:///C:/site/"] {
    for query in ["", "?a=1", "?a=/index.html"] {
      address = "{folder}index.html{query}"
      expect on.moved(address) == "{folder}{query}" and off.moved(address) == address
    }

    for name in [
      "Index.html", "index.htm", "myindex.html", "index.html/", "index.html;a=1", "a?/index.html",
    ] {
      expect on.moved("{folder}{name}") == "{folder}{name}"
    }
  }
}

// Otherwise a download wouldn't paste back, and a choice that's set aside could still take effect.
test "an address that has moved doesn't move again" (text: Text, moves_index_pages: Bool) {
  given = of("old.example/ann\nold.example/bob\nnew.example", moves_index_pages: moves_index_pages)
  for start in ["/ann/", "/bob/", "/bob/index.html", "new.example/bob/", "new.example//"] {
    address = given.address_of("{start}{text}")
    expect given.moved(address) == address
  }
}
