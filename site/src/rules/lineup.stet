// The contents that have come under suspicion, each with the addresses where a verdict would hold.
import ./capture { Capture }
import ./site { Files }
import ./verdicts { Subject, Verdicts }

// `example` is the capture with the strongest evidence against it. `is_split_off` marks a front
// page, or a former one, whose content has another row too.
pub data Group { key subject: Subject, example: Capture, addresses: List<Text>, is_split_off: Bool }

// The most widespread come first. A verdict doesn't move a group, or take it off the list.
pub fn of(files: Files, verdicts: Verdicts) -> List<Group> {
  var by_subject = Map<Subject, List<Capture>>()
  for _, copies in files {
    for it in copies {
      if not it.is_late() { by_subject.get_or_insert(it.subject(), []).push(it) }
    }
  }

  var rows = Map<Text, Int>()
  for subject, _ in by_subject { rows.get_or_insert(subject.content, 0) += 1 }

  var groups = List<Group>()
  for subject, copies in by_subject {
    is_split_off = subject.reach is :only(_) and rows[subject.content] > 1

    // Such a front page is shown as a suspect, even if the server once refused it.
    example =
      copies.max_by(it => (is_split_off and it.health is :suspect(_), weight(it))) else continue
    if example.health == :good and verdicts.on(subject) is none { continue }
    var addresses = List<Text>()
    for address in Set.of(copies.map(it => it.address)) { addresses.push(address) }
    groups.push(Group { subject, example, addresses: addresses.sorted(), is_split_off })
  }

  groups.sorted_by(group => (-group.addresses.size, group.addresses[0][..]))
}

fn weight(it: Capture) -> Int {
  match it.health {
    :good | :late => 0
    :suspect(_) => 1
    :error(:same_as_error(_)) => 2
    :error(_) => 3
  }
}
