// The decisions as the browser keeps them. This form has to stay readable, however they're held.
import format { Flat }
import json { Json }
import ./capture { Crawls }
import ./decisions { Decisions }
import ./merge { Choices }
import ./older_work
import ./settings { Settings }
import ./slots { Filed }
import ./verdicts { Exception, Said, Verdict, Verdicts }

// `choices` goes by each slot's key. `at_front_page` and `apart` have the exceptions to `verdicts`,
// by content, and then by address.
pub data SavedWork {
  choices: Choices = Map(),
  verdicts: Map<Text, Verdict> = Map(),
  at_front_page: Map<Text, Verdict?> = Map(),
  apart: Map<Text, Map<Text, Exception>> = Map(),
  settings: Flat<Settings> = Flat(Settings {}),
  site_name: Text? = none,
}

pub SavedWork is Json

pub fn of(decided: Decisions) -> SavedWork {
  var saved = SavedWork {
    choices: Map(),
    verdicts: decided.verdicts.by_content,
    at_front_page: Map(),
    apart: Map(),
    settings: Flat(decided.settings),
    site_name: decided.site_name,
  }

  for slot, choice in decided.filed { saved.choices[slot.key()] = choice }

  for content, exceptions in decided.verdicts.exceptions {
    for location, it in exceptions {
      match location {
        :front_page => saved.at_front_page[content] = it.verdict
        :address(address) => saved.apart.get_or_insert(content, Map())[address] = it
      }
    }
  }

  saved
}

pub fn SavedWork.is_blank(self) -> Bool { self == SavedWork { site_name: @site_name } }

// The decisions, as they apply to the inventories now.
pub fn SavedWork.open(self, crawls: Crawls) -> Decisions {
  site_name = @site_name else crawls.places.host
  decided = Decisions {
    filed: @read_choices(site_name),
    verdicts: @read_verdicts(),
    settings: @settings.value,
    site_name,
  }

  if @site_name is none { older_work.caught_up(decided, crawls) } else { decided.caught_up(crawls) }
}

fn SavedWork.read_choices(self, site_name: Str) -> Filed {
  var filed = Filed()
  for key, choice in @choices {
    filed[slots.of(older_work.respelled(key), site_name)] = choice
  }

  filed
}

fn SavedWork.read_verdicts(self) -> Verdicts {
  var found = Verdicts { by_content: copy @verdicts, exceptions: Map() }
  for content, verdict in @at_front_page {
    found.exceptions.get_or_insert(content, Map())[:front_page] = Exception {
      verdict,
      by_line: Said(),
    }
  }

  for content, by_address in @apart {
    for address, it in by_address {
      found.exceptions.get_or_insert(content, Map())[:address(address)] = it
    }
  }

  found
}
