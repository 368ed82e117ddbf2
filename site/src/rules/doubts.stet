// Finds the proposals that a person should look at, since the inventories can't settle them.
import ./assembly { Limit }
import ./capture { Capture }
import ./merge { Choices }
import ./plan { Plan }
import ./site { Files }

// The weightiest come first.
pub table Question | title: Str {
  tug_of_war       | "Pages want different copies"
  suspect_kept     | "Is this real content?"
  close_call       | "Two versions, close in time"
  suspect_passed   | "A suspect copy was passed over"
}

pub data Doubt { key address: Text, question: Question }

pub fn find(files: Files, choices: Choices, plan: Plan, limit: Limit) -> List<Doubt> {
  wanted = wanted_otherwise(files, plan, limit)
  doubts = plan.kept.filter_map(address => {
    copies = files[address]
    if merge.is_settled(copies, choices.get(address)) { return none }
    kept = try plan.outcomes[address].kept_copy()
    question = if wanted.has(address) {
      :tug_of_war
    } else {
      try question_about(kept, copies, limit)
    }

    Doubt { address, question }
  })

  doubts.sorted_by(doubt => Int(doubt.question))
}

fn question_about(kept: Capture, copies: [Capture], limit: Limit) -> Question? {
  if kept.health is :suspect(_) { return :suspect_kept }
  others = copies.filter(it => it.content != kept.content)
  if others.any(it => it.health == :good and it.side != kept.side and are_near(it, kept, limit)) {
    return :close_call
  }

  if others.any(it => it.health is :suspect(_)) { :suspect_passed } else { none }
}

// The files that are far from a mixed page, though they have a different good copy that's near it.
fn wanted_otherwise(files: Files, plan: Plan, limit: Limit) -> Set<Text> {
  var wanted = Set<Text>()
  for address in plan.mixed_pages() {
    page = plan.outcomes[address].kept_copy() else continue
    for piece in plan.pages[address].pieces {
      kept = plan.outcomes[piece].kept_copy() else continue
      if are_near(kept, page, limit) { continue }
      if files[piece].any(
        it => it.health == :good and it.content != kept.content and are_near(it, page, limit)
      ) {
        wanted.add(piece)
      }
    }
  }

  wanted
}

fn are_near(one: Capture, other: Capture, limit: Limit) -> Bool {
  one.entry.time - other.entry.time <= limit and other.entry.time - one.entry.time <= limit
}
