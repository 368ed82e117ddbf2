// Two crawlers seldom spell an address alike. This gives each address one spelling: "/a.html" on
// the site itself, and "//other.example/a.js" elsewhere. What isn't a web address keeps its scheme.
import url

// The URL library needs a host, so this stands in when an inventory gives only paths.
const no_host = "site.invalid"
const common_endings = [".com", ".org", ".net", ".edu", ".gov", ".info"]

// The site's addresses leave out `site_host`. What's written with neither a host nor a leading
// slash starts from the folder `top`.
pub fn spell(written: Str, site_host: Str, top: Str = "/") -> Text {
  bare = without_wayback(with_forward_slashes(written))
  full = if starts_with_host(bare, site_host) { "//{bare}" } else { Text(bare) }
  resolve(full, top, site_host)
}

// It begins with a host, as "example.com/a.gif" does, with no scheme or slashes before it.
pub fn has_bare_host(written: Str, site_host: Str) -> Bool {
  starts_with_host(without_wayback(with_forward_slashes(written)), site_host)
}

// It's written from a slash or a scheme, as an address in a listing of a folder isn't.
pub fn is_rooted(written: Str) -> Bool {
  written.starts_with("/") or written.starts_with(`\`) or starts_with_scheme(written)
}

// A listing of a folder has files' own names, in which a "#" is just another character.
pub fn as_listed(written: Str) -> Text {
  if is_rooted(written) { written } else { with_hashes_escaped(written) }
}

// A first part that has one is neither a host nor a scheme, whatever dots or colons are in it.
pub fn with_hashes_escaped(name: Str) -> Text {
  is_in_first_part = name.bytes.first_where(byte => byte is '#' | '/' | '\\' | '?') is some('#')
  "{if is_in_first_part { "./" } else { "" }}{name.replace("#", "%23")}"
}

// In "example.com:8080/a.gif", what follows the colon is a port.
fn starts_with_scheme(written: Str) -> Bool {
  (name, some(rest)) = written.cut(':') else return false
  name.bytes.first() is some('a'..='z' | 'A'..='Z')
    and name.bytes.all(byte => byte is 'a'..='z' | 'A'..='Z' | '0'..='9' | '+' | '-' | '.')
    and rest.cut('/').0.parse_digits(10) is none
}

// Follows a reference from the file at `base`, as a browser would.
pub fn resolve(reference: Str, base: Str, site_host: Str) -> Text {
  plain = with_forward_slashes(reference)

  // "//cdn.net/a.js" is on the web, even if the page that embeds it is on a disk.
  base_url = full_url(if plain.starts_with("//") { "/" } else { base }, no_host) else Text(base)
  target = url.resolve(base_url, without_wayback(plain)) else return reference
  parts = url.parse(target) else return reference
  if parts.normalized_scheme() is not some("http" | "https") { return respell(target) }
  host = host_and_port(parts) else return respell(reference)

  path = with_plain_escapes(with_one_leading_slash(parts.path))
  query = if parts.query is some(asked) and not asked.is_empty() { "?{asked}" } else { "" }
  if host == no_host or host == site_host { "{path}{query}" } else { "//{host}{path}{query}" }
}

// The address that's at `path` below a folder. At the top of a host, two slashes in a row are
// spelled another way than further down.
pub fn under(folder: Str, path: Str, site_host: Str) -> Text {
  has_two_slashes = path.starts_with("/") or path.contains("//")
  if has_two_slashes { resolve("./{path}", folder, site_host) } else { "{folder}{path}" }
}

// Guesses the site's own host from each inventory's addresses, or gives "" if there's no telling.
pub fn guess_host(inventories: [List<Text>]) -> Text {
  var counts = Map<Text, Int>()
  for addresses in inventories {
    hosts = addresses.filter_map(written => host_of(written))

    // An inventory that lists the site by path gives a host only for a file from elsewhere.
    if hosts.size * 2 <= addresses.size { continue }
    for host in hosts { counts.get_or_insert(host, 0) += 1 }
  }

  counts.keys().min_by(host => -counts[host]) else ""
}

fn host_of(written: Str) -> Text? {
  spelled = spell(as_listed(written), "")
  rest = try spelled.strip_prefix("//")
  Text(rest.cut('/').0)
}

// The whole URL, if it's known which host the address is on.
pub fn full_url(address: Str, site_host: Str) -> Text? {
  if address.starts_with("//") { return "http:{address}" }
  if address.starts_with("/") and not site_host.is_empty() {
    "http://{site_host}{address}"
  } else {
    none
  }
}

pub fn is_path(address: Str) -> Bool { address.starts_with("/") and not address.starts_with("//") }

// "/a.html" is "//club.org/a.html" if that's the site's own host.
pub fn with_host(address: Str, site_host: Str) -> Text {
  if is_path(address) { "//{site_host}{address}" } else { address }
}

pub fn without_host(address: Str, site_host: Str) -> Text {
  if address.strip_prefix("//{site_host}/") is some(path) { "/{path}" } else { address }
}

pub fn without_query(address: Str) -> Str { address.cut('?').0 }

// A browser reads "img\a.gif" as "img/a.gif".
fn with_forward_slashes(written: Str) -> Text {
  path = without_query(written)
  path.replace(`\`, "/") + written[path.size..]
}

// The Wayback Machine serves a URL as web.archive.org/web/20040301120000im_/http://example.com/,
// and leaves out its own host where a page embeds one.
fn without_wayback(written: Str) -> Str {
  if written.strip_prefix("/web/")?.cut('/') is some((stamp, some(archived)))
      and stamp.first_bytes(4).parse_digits(10) is not none
      and archived.cut_text("://") is ("http" | "https", some(_)) {
    return archived
  }

  (before, some(rest)) = written.cut_text("web.archive.org/web/") else return written
  if not is_before_a_host(before) { return written }
  rest.cut('/').1 else written
}

fn is_before_a_host(start: Str) -> Bool {
  scheme = ["http://", "https://", "//"].first_where(it => start.lower_ascii().starts_with(it))
  not start[(scheme?.size else 0)..].bytes.any(byte => byte is '/' | '?')
}

// Tells "example.com/a.gif" from "images/a.gif", and "example.com" from "about.html".
fn starts_with_host(written: Str, site_host: Str) -> Bool {
  if not site_host.is_empty() and written.equals_no_case_ascii(site_host) { return true }
  (first, rest) = written.cut('/')
  if not first.has('.') or first.starts_with(".") or first.has('?') { return false }
  if first.cut(':').1 is some(port) and port.parse_digits(10) is none { return false }
  name = first.lower_ascii()
  if is_like_a_folder(name.cut(':').0) { return false }
  rest is not none or name.starts_with("www.") or common_endings.any(end => name.ends_with(end))
}

// No host is named "index.php" or "v1.2".
fn is_like_a_folder(name: Str) -> Bool {
  ending = name.cut_last('.').1 else return true
  if ending.parse_digits(10) is not none { return name.bytes.count(byte => byte == '.') != 3 }
  ending is "asp" | "aspx" | "cfm" | "cgi" | "htm" | "html" | "jsp" | "php"
}

fn host_and_port(parts: url.Parts) -> Text? {
  named = try parts.normalized_host()
  host = named.strip_prefix("www.") else named
  match parts.port {
    none | some(80 | 443) => Text(host)
    some(port) => "{host}:{port}"
  }
}

// A path that began with two slashes would look like another host's.
fn with_one_leading_slash(path: Str) -> Text {
  var rest = path
  while rest.strip_prefix("/") is some(shorter) { rest = shorter }
  "/{rest}"
}

// Gives a path's escapes one spelling, and leaves the rest of the address as it is.
pub fn respell(address: Str) -> Text {
  parts = url.parse(address) else return address
  path = with_plain_escapes(parts.path)
  url.Parts { ..parts, path }.text() else address
}

// Old sites are full of "/%7Eann/", which is "/~ann/". Other escapes only get capital letters.
fn with_plain_escapes(path: Str) -> Text {
  pieces = path.split('%').list()
  var plain = Text(pieces[0])
  for piece in pieces[1..] {
    digits = piece.first_bytes(2)
    if digits.size == 2
        and u8.of(digits.parse_digits(16) else -1) is some(byte)
        and is_written_plainly(byte) {
      plain.push(byte)
    } else {
      plain.add("%{digits.upper_ascii()}")
    }

    plain.add(piece[digits.size..])
  }

  // When a download is pasted back, a comma or a bar mustn't part two embedded files, and a path
  // mustn't pass for one of the Wayback Machine's.
  whole = plain.replace(",", "%2C").replace("|", "%7C")
  if without_wayback(whole) == whole { whole } else { whole.replace("://", "%3A//") }
}

// The first six mean something else when they're plain, and a URL can't hold the rest.
fn is_written_plainly(byte: u8) -> Bool {
  byte is '!'..='~' and byte is not '/' | '\\' | '?' | '#' | '%' | ';' | '"' | '<' | '>' | '`'
}
