// The decisions as the browser keeps them. This form has to stay readable, however they're held.
import format { Flat }
import json { Json }
import ./capture { Crawls }
import ./decisions { Decisions }
import ./merge { Choices }
import ./settings { Settings }
import ./verdicts { Apart, Verdict, Verdicts }

// The verdicts go by content, and those in `apart` then go by address.
pub data SavedWork {
  choices: Choices = Map(),
  verdicts: Map<Text, Verdict> = Map(),
  at_front_page: Map<Text, Verdict?> = Map(),
  apart: Map<Text, Map<Text, Apart>> = Map(),
  settings: Flat<Settings> = Flat(Settings {}),
  site_name: Text? = none,
}

pub SavedWork is Json

pub fn of(decided: Decisions) -> SavedWork {
  SavedWork {
    choices: decided.choices,
    verdicts: decided.verdicts.by_content,
    at_front_page: decided.verdicts.at_front_page,
    apart: decided.verdicts.apart,
    settings: Flat(decided.settings),
    site_name: decided.site_name,
  }
}

pub fn SavedWork.is_blank(self) -> Bool { self == SavedWork { site_name: @site_name } }

// The decisions, as they apply to the inventories now.
pub fn SavedWork.open(self, crawls: Crawls) -> Decisions {
  decided = Decisions {
    choices: @choices,
    verdicts: Verdicts { by_content: @verdicts, at_front_page: @at_front_page, apart: @apart },
    settings: @settings.value,
    site_name: @site_name,
  }

  decided.caught_up(crawls)
}
