// What the volunteer has set for the whole site.
import json { Json }
import time { Date }
import ./assembly { Limit }
import ./places { Places }
import ./propose { Era }

pub table Unit | length: Duration | singular: Str {
  minutes      | 1m               | "minute"
  hours        | 1h               | "hour"
  days         | 24h              | "day"
}

pub type Amount = Int where 1 <= it <= 99_999, "Give a whole number from 1 to 99,999."

pub data Settings {
  amount: Amount = 30,
  unit: Unit = :days,
  era: Era = :later,
  // "Where the site lived", as it was typed.
  places: Text = "",
  moves_index_pages: Bool = false,
  // Whatever was captured after this day is late.
  last_day: Date? = none,
}

pub Settings is Json

pub fn Settings.limit(self) -> Limit { @unit.length * @amount }

pub fn Settings.limit_in_words(self) -> Text { @amount.with_noun(@unit.singular, @unit.name) }

pub fn Settings.given(self) -> Places { places.of(@places, moves_index_pages: @moves_index_pages) }

expect Settings {}.limit() == 720h
expect Settings { amount: 90, unit: :minutes }.limit() == 1.5h
expect Settings { amount: 1, unit: :hours }.limit_in_words() == "1 hour"
