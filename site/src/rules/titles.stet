// What a page's title says about whether it's an error page.

pub type Tone = plain | odd | error

const error_titles = ["404", "error", "forbidden", "not found"]

const error_phrases = [
  "404 not found", "404 error", "error 404", "page not found", "file not found",
  "page cannot be found", "403 forbidden", "internal server error", "service unavailable",
  "bad gateway", "bandwidth limit exceeded", "account suspended", "account has been suspended",
  "domain for sale", "domain is for sale", "domain has expired",
]

// Real pages use these words too, so they only raise a doubt.
const odd_phrases = [
  "404", "error", "not found", "unavailable", "suspended", "under construction", "has moved",
]

pub fn tone(title: Str) -> Tone {
  claim if title.is_empty() { result == :plain }

  if title.is_empty() { return :plain }
  words = words_of(title)
  padded = " {words} "
  if error_titles.any(it => it == words) or error_phrases.any(it => padded.contains(" {it} ")) {
    return :error
  }

  if odd_phrases.any(it => padded.contains(" {it} ")) { :odd } else { :plain }
}

fn words_of(title: Str) -> Text {
  var spaced = ""
  for byte in title.lower_ascii().bytes {
    spaced.push(if byte is 'a'..='z' | '0'..='9' { byte } else { ' ' })
  }

  spaced.words().list().join(" ")
}

expect ["Not Found", "404 - Not Found", "This domain is for sale!"].all(it => tone(it) == :error)
expect ["404 Squadron", "The keeper was not found"].all(it => tone(it) == :odd)
expect ["", "Terror at sea", "Route 4040"].all(it => tone(it) == :plain)
