// Decides what becomes of each address. Whatever the search in propose.stet wishes for, only this
// file keeps a copy, so the rules about what's kept are proved here.
import ./capture { Capture, Side }
import ./health { Health }
import ./site { Files }

// A copy is named by what it is, and not by its line, so that a choice survives an edit.
pub data CopyId { side: Side, time: Moment, content: Text }

// Giving up names one of the copies too. A choice lapses when its copy leaves the inventory, so it
// can't carry over to another site that has the same address.
pub type Choice = keep(CopyId) | give_up(CopyId)
pub type Choices = Map<Text, Choice>

pub type Gap = no_copy | only_late | only_errors | given_up
pub type Outcome = kept(Capture) | hole(Gap)
pub type Outcomes = Map<Text, Outcome>

// For each address, the position of the copy that the search would like.
pub type Wishes = Map<Text, Int>

pub fn id_of(it: Capture) -> CopyId {
  CopyId { side: it.side, time: it.entry.time, content: it.content }
}

pub fn Choice.copy_id(self) -> CopyId {
  match self {
    :keep(id) | :give_up(id) => id
  }
}

pub fn merge(files: Files, choices: Choices, wishes: Wishes) -> Outcomes {
  claim every address: Text { result.has(address) == files.has(address) }
  claim every address, copies in files { is_fair(result[address], copies, choices.get(address)) }

  var outcomes = Outcomes()
  for address, copies in files {
    outcomes[address] = decide(copies, choices.get(address), wishes.get(address) else 0)
  }

  outcomes
}

// What the volunteer can count on at one address.
pub spec fn is_fair(outcome: Outcome, copies: [Capture], choice: Choice?) -> Bool {
  if choice is some(:give_up(id)) and any it in copies { id_of(it) == id } {
    return outcome == :hole(:given_up)
  }

  if choice is some(:keep(id)) and any it in copies { id_of(it) == id and not it.is_late() } {
    return outcome is :kept(kept)
      and copies.has(kept)
      and not kept.is_late()
      and id_of(kept) == id
      and every it in copies {
        if id_of(it) == id { is_no_worse(kept.health, it.health) }
      }
  }

  match outcome {
    // Left alone, the page never keeps an error page, or a suspect copy where there's a good one.
    :kept(kept) => copies.has(kept)
      and kept.health is :good | :suspect(_)
      and (kept.health == :good or every it in copies { it.health != :good })
    // Nor does it make a hole where there's anything else to keep.
    :hole(gap) => (every it in copies { it.health is :error(_) | :late }) and match gap {
      :no_copy => copies.is_empty()
      :only_late => not copies.is_empty() and every it in copies { it.is_late() }
      :only_errors => any it in copies { it.health is :error(_) }
      :given_up => false
    }
  }
}

spec fn is_no_worse(one: Health, other: Health) -> Bool {
  one == :good or other is :error(_) | :late or (one is :suspect(_) and other is :suspect(_))
}

fn decide(copies: [Capture], choice: Choice?, wish: Int) -> Outcome {
  claim is_fair(result, copies, choice)

  allowed = candidates(copies, choice)
  if allowed.has(wish) { return :kept(copies[wish]) }
  if allowed.first() is some(first) { return :kept(copies[first]) }
  if is_given_up(copies, choice) { return :hole(:given_up) }
  if copies.is_empty() { return :hole(:no_copy) }
  if copies.all(it => it.is_late()) { :hole(:only_late) } else { :hole(:only_errors) }
}

// The positions of the copies that may be kept.
pub fn candidates(copies: [Capture], choice: Choice?) -> List<Int> {
  if is_given_up(copies, choice) { return [] }
  if chosen_position(copies, choice) is some(position) { return [position] }

  has_good = copies.any(it => it.health == :good)
  List.filled_by(copies.size, i => Int(i)).filter(i => {
    if has_good { copies[i].health == :good } else { copies[i].health is :suspect(_) }
  })
}

pub fn is_settled(copies: [Capture], choice: Choice?) -> Bool {
  is_given_up(copies, choice) or chosen_position(copies, choice) is not none
}

// A hole stays one, even if the copy that it names is late.
pub fn is_given_up(copies: [Capture], choice: Choice?) -> Bool {
  choice is some(:give_up(id)) and copies.any(it => id_of(it) == id)
}

// Two lines may have one id, and differ in their status or title. Then the sounder one is meant.
// A choice of a late copy waits.
fn chosen_position(copies: [Capture], choice: Choice?) -> Size? {
  some(:keep(id)) = choice else return none
  copies.find_where(it => id_of(it) == id and it.health == :good)
    else copies.find_where(it => id_of(it) == id and it.health is :suspect(_))
    else copies.find_where(it => id_of(it) == id and it.health.is_error())
}

pub fn Outcome.kept_copy(self) -> read Capture? {
  match self {
    :kept(it) => it
    :hole(_) => none
  }
}
