// What sort of file an address names, going by its ending.
import ./address

pub table Kind | noun: Str    | endings: Str {
  page         | "page"       | "html htm shtml xhtml php php3 asp aspx jsp cfm cgi pl"
  style        | "stylesheet" | "css"
  script       | "script"     | "js mjs"
  picture      | "picture"    | "gif jpg jpeg png bmp ico svg webp avif tif tiff"
  other        | "file"       | ""
}

pub fn of(spelled: Str) -> Kind {
  ending = ending_of(spelled) else return :page
  Kind.all.first_where(kind => kind.endings.words().list().has(ending)) else :other
}

// Besides pictures, these are the files that no server should answer with a web page.
pub fn is_asset(spelled: Str) -> Bool {
  ending_of(spelled) is some("css" | "js" | "pdf" | "doc" | "zip" | "swf" | "mp3" | "wav" | "mid")
}

// "/docs/", "/docs/index.html" and "/docs/?a=1" have one stem, so they may well have one content.
pub fn stem(spelled: Str) -> Text {
  folder = without_index(spelled)
  folder.strip_suffix("/") else folder
}

// `home` is the site's own folder, such as "/" or "/ann/".
pub fn is_front_page(spelled: Str, home: Str) -> Bool {
  without_index(spelled) == home and not spelled.has('?')
}

fn without_index(spelled: Str) -> Str {
  path = path_of(spelled)
  name = file_name(spelled)
  is_index = name.cut('.').0.lower_ascii() is "index" | "default" and of(spelled) == :page
  if is_index { path.strip_suffix(name) else path } else { path }
}

fn ending_of(spelled: Str) -> Text? {
  written = try file_name(spelled).cut_last('.').1
  written.lower_ascii()
}

fn file_name(spelled: Str) -> Str {
  path = path_of(spelled)
  path.cut_last('/').1 else path
}

// A parameter such as ";jsessionid=1F" is no more part of a file's name than a query is.
fn path_of(spelled: Str) -> Str {
  var path = address.without_query(spelled)
  while path.cut_last(';') is (before, some(last)) and last.has('=') and not last.has('/') {
    path = before
  }

  path
}

expect ["/", "/v1.2/about", "/a.PHP?x=b.gif"].all(it => of(it) == :page)
expect of("/a.JPG") == :picture and of("//cdn.net/a.css?v=2") == :style and of("/a.pdf") == :other
expect ["/a.css", "/a.b.Js?v=2", "//cdn.net/A.PDF?from=/a.html"].all(it => is_asset(it))
expect not ["/css", "/a.pdf/", "/get.do?a.pdf", "/a.docx", "/a.mjs"].any(it => is_asset(it))
expect ["/docs", "/docs/", "/docs/Index.html", "/docs/?a=1"].all(it => stem(it) == "/docs")
expect stem("/docs/index.gif") == "/docs/index.gif"
expect is_front_page("/default.asp", "/") and not is_front_page("/?page=2", "/")
expect ["/ann/", "/ann/index.html"].all(it => is_front_page(it, "/ann/"))
expect not ["/", "/ann", "/ann/d/", "//cdn.net/ann/"].any(it => is_front_page(it, "/ann/"))

test "what follows a file's name doesn't change what it is, or where" {
  path = each("/", "/docs/index.jsp", "/a", "/a.gif", "/a;b.gif", "/a.css", "/a.js", "/a.pdf")
  longer = path + each(";jsessionid=1F", ";sid=1.node2;x=y", ";sid=1?a=b.gif", "?a=1;b=c.gif")
  expect (of(longer), is_asset(longer), stem(longer)) == (of(path), is_asset(path), stem(path))
}

expect of("/a;b.gif") == :picture
