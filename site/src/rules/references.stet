// Works out which file each reference on a line means.
import ./address as addresses
import ./catalog { Catalog }
import ./inventory { Word }
import ./places { Places }

// Follows one line's references. `base` is where the line was captured. It `is_rooted` if it wrote
// its address from a slash or a scheme, as a listing of a folder doesn't.
pub type Finder {
  pub readonly base: Text,
  is_rooted: Bool,
  places: read Places,
  catalog: read Catalog,
}

// `written` is the line's address.
pub fn Finder.new(written: Str, places: Places, catalog: Catalog) -> Finder {
  claim result.base == places.spell(written)
  claim if written.starts_with("/") { result.is_rooted }

  Finder { base: places.spell(written), is_rooted: addresses.is_rooted(written), places, catalog }
}

// Spaces part the references, so "my photo.jpg" arrives as two. The longest listed name wins.
pub fn Finder.locate_all(self, words: [Word]) -> List<Text> {
  claim @names_all(result, words)

  var found = List<Text>()
  var at = 0
  while at < words.size {
    invariant every i in 0..at {
      any piece in found { @is_named_at(piece, i, words) }
    }

    var located = @locate_word(words[at]), next = at + 1
    for end in at + 2..=words.size {
      if not @may_go_on(words[at..end - 1]) { break }
      if @locate_joined(words, at, end) is some(joined) {
        prove every i in at..end { @is_named_at(joined, i, words) } by {
          words_name_their_file(self, joined, i, at, end, words)
        }

        (located, next) = (joined, end)
      }
    }

    found.push(located)
    at = next
  }

  found
}

fn Finder.locate_word(self, word: Word) -> Text { @locate(@hash_in(word.text).spell(word.text)) }

// The file that several words name together, if it's listed.
fn Finder.locate_joined(self, words: [Word], from: Int, to: Int) -> Text? {
  claim if result is some(joined) { @catalog.has(joined) }

  written = as_written(words[from..to])
  hash = @hash_in(written)
  joined = @locate(hash.spell(written))
  if @catalog.has(joined) and @is_one_name(words[from..to], hash) { joined } else { none }
}

// A reference is read as a browser would read it, and then moved. If that finds nothing, it may be
// written as the inventory's addresses are: from its host, or in a listing of a folder, from the
// top of the site. But none of those begins with "..".
fn Finder.locate(self, reference: Str) -> Text {
  spec in_browser = @places.moved(addresses.resolve(reference, @base, @places.host))
  claim result == in_browser
    or (not @catalog.has(in_browser) and result == @places.moved(@places.from_the_top(reference)))
  claim if @is_rooted and not addresses.has_bare_host(reference, @places.host) {
    result == in_browser
  }

  followed = @places.moved(@follow(reference))
  if @catalog.has(followed) or reference.starts_with("..") { return followed }
  if @is_rooted and not addresses.has_bare_host(reference, @places.host) { return followed }
  spelled = @places.from_the_top(reference)
  as_address = @places.moved(spelled)
  if @catalog.has(as_address) or @names_the_site(reference, spelled) {
    as_address
  } else {
    followed
  }
}

fn Finder.follow(self, reference: Str) -> Text { addresses.resolve(reference, @base, @places.host) }

// It names the home's host or a mirror's, so that's no folder, even if the file is missing.
fn Finder.names_the_site(self, reference: Str, spelled: Str) -> Bool {
  if spelled.strip_prefix("//") is some(rest) { return @places.has_mirror_on(rest.cut('/').0) }
  not @places.host.is_empty() and reference.contains("{@places.host}/")
}

// The two things that a "#" can be.
type Hash = part_of_name | start_of_fragment

fn Hash.spell(self, reference: Str) -> Text {
  if self == :part_of_name { addresses.with_hashes_escaped(reference) } else { reference }
}

// It's part of the name only in a listing of a folder, and only if that whole name is listed.
fn Finder.hash_in(self, reference: Str) -> Hash {
  claim result.spell(reference) == reference
    or (not @is_rooted and @catalog.has(@locate(result.spell(reference))))

  is_name = not @is_rooted
    and reference.has('#')
    and @catalog.has(@locate(Hash.part_of_name.spell(reference)))
  if is_name { :part_of_name } else { :start_of_fragment }
}

// Some listed name begins with these words. The rest of it isn't known yet, so a "#" gets the
// benefit of the doubt.
fn Finder.may_go_on(self, words: [Word]) -> Bool {
  hash: Hash = if @is_rooted { :start_of_fragment } else { :part_of_name }
  start = hash.spell(as_written(words))
  @is_an_opening(@follow(start)) or @is_an_opening(@places.from_the_top(start))
}

// The start of a name may move though the whole doesn't, as in "index.html old.gif".
fn Finder.is_an_opening(self, start: Str) -> Bool {
  moved = @places.moved(start)
  @catalog.goes_on_from(moved) or (moved != start and @catalog.goes_on_from(@places.at_home(start)))
}

// Every gap between the words has to end up in the address, so widening them all must lengthen it.
// Read as one name, "lost.gif ../../a.css" would be just "a.css".
fn Finder.is_one_name(self, words: [Word], hash: Hash) -> Bool {
  texts = words.map(word => word.text)
  (narrow, wide) = (hash.spell(texts.join("_")), hash.spell(texts.join("__")))
  gaps = words.size - 1
  @follow(wide).size == @follow(narrow).size + gaps
    and @places.from_the_top(wide).size == @places.from_the_top(narrow).size + gaps
}

fn as_written(words: [Word]) -> Text {
  var name = ""
  for i, word in words {
    name.add(if i == 0 { word.text } else { "{word.gap}{word.text}" })
  }

  name
}

// Each word is part of a reference whose address was found.
pub spec fn Finder.names_all(self, found: [Text], words: [Word]) -> Bool {
  opaque

  every i in 0..words.size {
    any piece in found { @is_named_at(piece, i, words) }
  }
}

// The word at `i` names this piece, alone or as part of a longer name.
spec fn Finder.is_named_at(self, piece: Str, i: Int, words: [Word]) -> Bool {
  opaque

  0 <= i < words.size
    and (piece == @locate_word(words[i]) or any from in 0..=i {
      any to in i + 1..=words.size { @locate_joined(words, from, to) == piece }
    })
}

proof fn words_name_their_file(
  finder: Finder,
  piece: Str,
  i: Int,
  from: Int,
  to: Int,
  words: [Word],
) {
  require 0 <= from <= i < to <= words.size
  require finder.locate_joined(words, from, to) == piece
  claim finder.is_named_at(piece, i, words)

  prove any end in i + 1..=words.size { finder.locate_joined(words, from, end) == piece }
}

pub proof fn more_pieces_name_all(finder: Finder, found: [Text], more: [Text], words: [Word]) {
  require finder.names_all(found, words) and every piece in found { more.has(piece) }
  claim finder.names_all(more, words)
}
