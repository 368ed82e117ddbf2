// The contents that have come under suspicion, each with all the addresses where it was saved.
import ./capture { Capture }
import ./recognize { Verdicts }
import ./site { Files }

// `example` is the capture with the strongest evidence against it.
pub data Group { key content: Text, example: Capture, addresses: List<Text> }

// The most widespread come first. A verdict doesn't move a group, or take it off the list.
pub fn of(files: Files, verdicts: Verdicts) -> List<Group> {
  var by_content = Map<Text, List<Capture>>()
  for _, copies in files {
    for it in copies { by_content.get_or_insert(it.content, []).push(it) }
  }

  var groups = List<Group>()
  for content, copies in by_content {
    example = copies.max_by(it => weight(it)) else continue
    if example.health == :good and not verdicts.has(content) { continue }
    var addresses = List<Text>()
    for address in Set.of(copies.map(it => it.address)) { addresses.push(address) }
    groups.push(Group { content, example, addresses: addresses.sorted() })
  }

  groups.sorted_by(group => (-group.addresses.size, group.addresses[0][..]))
}

fn weight(it: Capture) -> Int {
  match it.health {
    :good => 0
    :suspect(_) => 1
    :error(:same_as_error(_)) => 2
    :error(_) => 3
  }
}
