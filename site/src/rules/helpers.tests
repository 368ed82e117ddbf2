import time { Date }
import ./assembly { Limit }
import ./capture { Capture, Crawls, Side }
import ./health { Health }
import ./inventory { Entry }
import ./merge { Choices }
import ./places { Places }
import ./plan { Plan }
import ./site { Files }
import ./verdicts { Verdicts }

// The first step from pasted text to a merge.
pub fn crawls_from(a: Str, b: Str, given: Places = Places {}, last_day: Date? = none) -> Crawls {
  capture.collect(inventory.read(a), inventory.read(b), given: given, last_day: last_day)
}

// The other steps, with no verdicts.
pub fn plan_for(crawls: Crawls, choices: Choices = Map(), limit: Limit = 720h) -> Plan {
  plan.make(site.survey(crawls, Verdicts {}), choices, limit, :later)
}

// A copy that was captured so many days into 1970, and whose content is that of no other day.
pub fn copy_on(
  day: Int,
  address: Str,
  embeds: List<Text> = [],
  side: Side = :a,
  health: Health = :good,
) -> Capture {
  time = Moment.checked_from_ms(day * 86_400_000) else panic("that's a day")
  content = "{address}@{day}"
  entry = Entry { line: 1, address, time, size: 100, fingerprint: content }
  Capture { side, entry, origin: address, address, content, embeds, health }
}

pub fn day_of(it: Capture) -> Int { it.entry.time.ms() / 86_400_000 }

pub fn files_with(captures: List<Capture>) -> Files {
  site.gather(Crawls { places: Places {}, captures, unread: [] })
}
