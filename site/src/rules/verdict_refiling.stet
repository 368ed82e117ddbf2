// An exception to a verdict is filed by its location, and a change of places can alter what's
// there. So each line takes its verdict along, and the exceptions are made anew.
import ./address as addresses
import ./capture { Capture, TwinKey }
import ./kind
import ./places { Places }
import ./reaches { FrontPages }
import ./refiling { Change }
import ./verdicts { Exception, Location, Said, Subject, Verdict, Verdicts }

pub fn refiled(verdicts: Verdicts, captures: [Capture], change: Change) -> Verdicts {
  var copies = Map.of(verdicts.exceptions.keys(), content => (content, List<Capture>()))
  for it in captures {
    if edit copies.get(it.content) is some(same) { same.push(it) }
  }

  var filed = Verdicts { by_content: copy verdicts.by_content, exceptions: Map() }
  for content, same in copies {
    // If the lines have been rewritten, they can only be read under the new name.
    is_rewritten = change.cause == :rename and not old_front_pages(same, change).values().has(true)
    was = if is_rewritten { change.now } else { change.was }
    said = said_of(content, same, verdicts, Change { ..change, was })
    exceptions = exceptions_for(content, said, verdicts.by_content.get(content), same, change.now)
    if not exceptions.is_empty() { filed.exceptions[content] = exceptions }
  }

  filed
}

fn old_address(it: Capture, change: Change) -> Text { change.was.moved(change.old_origin(it)) }

fn old_front_pages(copies: [Capture], change: Change) -> FrontPages {
  reaches.front_pages(copies, change.was.home, it => old_address(it, change))
}

// What's been said of each line that has this content, or that had it.
fn said_of(content: Str, copies: [Capture], verdicts: Verdicts, change: Change) -> Said {
  exceptions = verdicts.exceptions[content]
  var said = Said()
  for _, it in exceptions {
    for written, verdict in it.by_line { said[written] = verdict }
  }

  front = old_front_pages(copies, change)
  for it in copies {
    twins = TwinKey { address: old_address(it, change), content }
    reach = reaches.of(twins, front, verdicts)
    _ = said.get_or_insert(it.entry.address, verdicts.on(Subject { content, reach }))
  }

  // A front page that isn't listed just now may be pasted back, most likely under these names.
  if exceptions.get(:front_page) is some(own) and front.is_empty() {
    home = addresses.full_url(change.was.home, change.was.host) else change.was.home
    for written in [home, "{home}index.html"] { _ = said.get_or_insert(written, own.verdict) }
  }

  said
}

// Wherever a line has another verdict than the usual one, there's an exception.
fn exceptions_for(
  content: Str,
  said: Said,
  usual: Verdict?,
  copies: [Capture],
  places: Places,
) -> Map<Location, Exception> {
  var by_address = Map<Text, Said>()
  for written, verdict in said {
    by_address.get_or_insert(places.address_of(written), Said())[written] = verdict
  }

  // An address that isn't listed just now goes by its name alone.
  listed = reaches.front_pages(copies, places.home, it => places.address_of(it.entry.address))
  front = by_address.keys().filter(address => {
    listed.get(TwinKey { address, content }) else kind.is_front_page(address, places.home)
  })

  // The front page's addresses are one location, unless different things were said of their lines.
  at_front = front.flat_map(address => by_address[address].values())
  is_agreed = at_front.all(verdict => verdict == at_front[0])

  var exceptions = Map<Location, Exception>()
  for address, by_line in by_address {
    if by_line.all((_, verdict) => verdict == usual) { continue }
    verdict = strongest(by_line)
    if is_agreed and front.has(address) {
      exceptions[:front_page] = Exception { verdict, by_line: Said() }
    } else {
      exceptions[:address(address)] = Exception { verdict, by_line }
    }
  }

  exceptions
}

// Where verdicts meet, the safer one holds.
fn strongest(said: Said) -> Verdict? {
  given = said.values().filter_map(verdict => verdict)
  if given.has(:error) { :error } else { given.first() }
}
