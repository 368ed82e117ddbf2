// What a choice would do to the pages, worked out by making the whole plan again.
import ./decisions { Decisions }
import ./merge { Choice }
import ./plan { Plan }
import ./site { Files }

// `mended` pages would stop being mixed, and `spoiled` ones would start.
pub data Forecast { mended: List<Text>, spoiled: List<Text> }

pub fn of(files: Files, decided: Decisions, now: Plan, address: Str, choice: Choice) -> Forecast {
  var choices = decided.choices(files)
  choices[address] = choice
  then = plan.make(
    files,
    choices,
    decided.settings.limit(),
    decided.settings.era,
    known_order: now.order,
  )
  Forecast {
    mended: now.mixed_pages().filter(page => not then.is_mixed(page)),
    spoiled: then.mixed_pages().filter(page => not now.is_mixed(page)),
  }
}
