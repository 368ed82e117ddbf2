// The decisions as the browser keeps them. This form has to stay readable, however they're held.
import format { Flat }
import json { Json }
import ./address as addresses
import ./capture { Crawls }
import ./decisions { Decisions }
import ./merge { Choices, CopyId }
import ./older_work
import ./places
import ./settings { Settings }
import ./slots { Filed, Slot }
import ./verdicts { Exception, Said, Verdict, Verdicts }

// `at_front_page` and `apart` have the exceptions to `verdicts`, by content, and then by address.
pub data SavedWork {
  choices: Choices = Map(),
  verdicts: Map<Text, Verdict> = Map(),
  at_front_page: Map<Text, Verdict?> = Map(),
  apart: Map<Text, Map<Text, Exception>> = Map(),
  settings: Flat<Settings> = Flat(Settings {}),
  site_name: Text? = none,
}

pub SavedWork is Json

pub fn of(decided: Decisions) -> SavedWork {
  var saved = SavedWork {
    choices: Map.of(decided.filed.keys(), slot => (key_of(slot), decided.filed[slot])),
    verdicts: decided.verdicts.by_content,
    at_front_page: Map(),
    apart: Map(),
    settings: Flat(decided.settings),
    site_name: decided.site_name,
  }

  for content, exceptions in decided.verdicts.exceptions {
    for location, it in exceptions {
      match location {
        :front_page => saved.at_front_page[content] = it.verdict
        :address(address) => saved.apart.get_or_insert(content, Map())[address] = it
      }
    }
  }

  saved
}

pub fn SavedWork.is_blank(self) -> Bool { self == SavedWork { site_name: @site_name } }

// The decisions, as they apply to the inventories now.
pub fn SavedWork.open(self, crawls: Crawls) -> Decisions {
  site_name = @site_name else crawls.places.host
  decided = Decisions {
    filed: @read_choices(site_name, crawls),
    verdicts: @read_verdicts(),
    settings: @settings.value,
    site_name,
  }

  if @site_name is none { older_work.caught_up(decided, crawls) } else { decided.caught_up(crawls) }
}

// A choice that waits is saved with the host that the site's addresses leave out, or with an empty
// one, as in "///a.pdf".
fn key_of(slot: Slot) -> Text {
  if slot is :waiting_by_path(path) { addresses.with_host(path, "") } else { slot.address() }
}

fn is_waiting(key: Str, site_name: Str) -> Bool {
  key.starts_with("//{site_name}/") or key.starts_with("///")
}

fn waiting_slot(key: Str) -> Slot {
  if key.starts_with("///") {
    :waiting_by_path(addresses.without_host(key, ""))
  } else {
    :waiting(key)
  }
}

fn SavedWork.read_choices(self, site_name: Str, crawls: Crawls) -> Filed {
  choices = older_work.respelled(@choices)
  has_waiting = choices.any((key, _) => is_waiting(key, site_name))
  lookalikes = if has_waiting { lookalikes_in(crawls) } else { Set() }
  var filed = Filed()
  for key, choice in choices {
    waits = is_waiting(key, site_name) and not lookalikes.has((key, choice.copy_id()))
    filed[if waits { waiting_slot(key) } else { :holding(key) }] = choice
  }

  filed
}

// A malformed address stays as it was written, so a choice there can look like one that waits.
fn lookalikes_in(crawls: Crawls) -> Set<(Text, CopyId)> {
  var found = Set<(Text, CopyId)>()
  for it in crawls.captures {
    if not is_waiting(it.origin, crawls.places.host) { continue }
    for key in [it.origin, places.without_index_page(it.origin)] { found.add((key, merge.id_of(it))) }
  }

  found
}

fn SavedWork.read_verdicts(self) -> Verdicts {
  var found = Verdicts { by_content: copy @verdicts, exceptions: Map() }
  for content, verdict in @at_front_page {
    found.exceptions.get_or_insert(content, Map())[:front_page] = Exception {
      verdict,
      by_line: Said(),
    }
  }

  for content, by_address in @apart {
    for address, it in by_address {
      found.exceptions.get_or_insert(content, Map())[:address(address)] = it
    }
  }

  found
}
