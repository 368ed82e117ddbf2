// The site as the two crawls saw it: every address that either mentions, with its copies.
import ./capture { Capture, Crawls }
import ./recognize
import ./verdicts { Verdicts }

// An address that's only mentioned has no copies. Late ones are here too, so that their addresses
// are accounted for.
pub type Files = Map<Text, List<Capture>>

pub fn survey(crawls: Crawls, verdicts: Verdicts) -> Files {
  claim every it in crawls.captures {
    result.has(it.address) and every piece in it.embeds { result.has(piece) }
  }

  claim every address in crawls.unread { result.has(address) }
  claim has_no_strays(result)
  claim every _, copies in result {
    every it in copies {
      any listed in crawls.captures { is_same_copy(it, listed) }
    }
  }

  claim every _, copies in result {
    every it in copies { recognize.answers_to_its_line(it, verdicts) }
  }

  claim every _, copies in result {
    every it in copies {
      recognize.answers_to_its_twins(it, crawls.captures, verdicts)
    }
  }

  claim every it in crawls.captures {
    if recognize.has_no_sign(it, crawls.captures) and not verdicts.calls_an_error(it.content) {
      result.get(it.address) is some(copies) and any judged in copies { judged.health == :good }
    }
  }

  claim if recognize.judge(crawls.captures, crawls.places.home, verdicts) returns judged {
    (every it in judged { is_filed(it, result) }) and are_all_among(result, judged)
  }

  gather(Crawls {
    ..crawls,
    captures: recognize.judge(crawls.captures, crawls.places.home, verdicts),
  })
}

pub fn gather(crawls: Crawls) -> Files {
  claim every it in crawls.captures { is_filed(it, result) }
  claim has_no_strays(result) and are_all_among(result, crawls.captures)
  claim every it in crawls.captures {
    every piece in it.embeds { result.has(piece) }
  }

  claim every address in crawls.unread { result.has(address) }

  // The search breaks ties by the order of the addresses, which a late line mustn't affect.
  late_last = crawls.captures.sorted_by(it => it.is_late())
  var files = Files()
  for at, it in late_last {
    invariant every earlier in late_last[..at] { is_filed(earlier, files) }

    // Nothing else is filed, and nothing under another address.
    invariant has_no_strays(files) and are_all_among(files, crawls.captures)

    files.get_or_insert(it.address, []).push(it)
  }

  mention(edit files, late_last.flat_map(it => it.embeds))
  mention(edit files, crawls.unread)
  files
}

// They differ at most in how they're judged, which doesn't change whether they're late.
pub spec fn is_same_copy(one: Capture, other: Capture) -> Bool {
  one == Capture { ..other, health: one.health, reach: one.reach }
    and one.is_late() == other.is_late()
}

pub spec fn is_filed(it: Capture, files: Files) -> Bool {
  files.get(it.address) is some(copies) and copies.has(it)
}

pub spec fn are_all_among(files: Files, captures: [Capture]) -> Bool {
  every _, copies in files {
    every it in copies { captures.has(it) }
  }
}

// No copy is filed under another file's address.
spec fn has_no_strays(files: Files) -> Bool {
  every address, copies in files {
    every it in copies { it.address == address }
  }
}

fn mention(edit files: Files, addresses: [Text]) {
  claim if has_no_strays(old files) { has_no_strays(files) }
  claim every address in addresses { files.has(address) }
  claim every address, copies in old files { files.get(address) == copies }
  claim every address, copies in files { (old files).has(address) or copies.is_empty() }

  for address in addresses {
    if not files.has(address) { files[address] = [] }
  }
}
