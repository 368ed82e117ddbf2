import ./capture { Capture, Side }
import ./health { Health }
import ./inventory { Entry }
import ./places { Places }
import ./site { Files }

// A copy that was captured so many days into 1970, and whose content is that of no other day.
pub fn copy_on(
  day: Int,
  address: Str,
  embeds: List<Text> = [],
  side: Side = :a,
  health: Health = :good,
) -> Capture {
  time = Moment.checked_from_ms(day * 86_400_000) else panic("that's a day")
  content = "{address}@{day}"
  entry = Entry { line: 1, address, time, size: 100, fingerprint: content }
  Capture { side, entry, origin: address, address, content, embeds, health }
}

pub fn day_of(it: Capture) -> Int { it.entry.time.ms() / 86_400_000 }

pub fn files_with(captures: List<Capture>) -> Files {
  site.gather(capture.Crawls { places: Places {}, captures, unread: [] })
}
