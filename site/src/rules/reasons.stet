// Why an address came out as it did, in a few words.
import ./capture { Capture }
import ./merge { Choice, Outcome }
import ./propose { Era }

pub table Reason | label: Str {
  by_hand        | "Your choice"
  only_copy      | "The only copy"
  identical      | "The copies are identical"
  beats_error    | "Chosen over an error page"
  beats_suspect  | "Chosen over a suspect copy"
  later          | "The later copy"
  earlier        | "The earlier copy"
  same_time      | "The first of a tie"
  fits_pages     | "Fits the rest of its pages"
  never_captured | "Never captured"
  unread         | "Named on an unreadable line"
  only_late      | "Only late captures"
  only_errors    | "Only error pages"
  given_up       | "Left out by you"
}

// `is_unread` says that the address is named on a line which couldn't be read.
pub fn of(
  outcome: Outcome,
  copies: [Capture],
  choice: Choice?,
  era: Era,
  is_unread: Bool,
) -> Reason {
  match outcome {
    :hole(:no_copy) => if is_unread { :unread } else { :never_captured }
    :hole(:only_late) => :only_late
    :hole(:only_errors) => :only_errors
    :hole(:given_up) => :given_up
    :kept(_) if merge.is_settled(copies, choice) => :by_hand
    :kept(kept) => for_keeping(kept, copies.filter(it => not it.is_late()), era)
  }
}

fn for_keeping(kept: Capture, copies: [Capture], era: Era) -> Reason {
  if copies.size == 1 { return :only_copy }
  if copies.all(it => it.content == kept.content) { return :identical }

  rivals =
    merge.candidates(copies, none).map(i => copies[i]).filter(it => it.content != kept.content)
  if rivals.is_empty() {
    has_suspect = copies.any(it => it.content != kept.content and it.health is :suspect(_))
    return if has_suspect { :beats_suspect } else { :beats_error }
  }

  if rivals.all(it => it.entry.time == kept.entry.time) { return :same_time }
  match era {
    :later if rivals.all(it => it.entry.time <= kept.entry.time) => :later
    :earlier if rivals.all(it => it.entry.time >= kept.entry.time) => :earlier
    else => :fits_pages
  }
}
