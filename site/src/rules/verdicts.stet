// What the volunteer has said of each content, which overrules every sign.

pub type Verdict = real | error

// Which of a content's copies are judged together. Some servers answer every missing address with
// the front page, so that can be real there and an error page everywhere else. An address
// that has a verdict of its own, as a former front page may, is outside the first three.
pub type Reach = everywhere | front_page | other_addresses | only_at(Text)
pub data Subject { content: Text, reach: Reach }

// A verdict on this subject is one on the other too.
pub spec fn Subject.covers(self, other: Subject) -> Bool {
  if @reach is :only_at(_) or other.reach is :only_at(_) { return self == other }
  @content == other.content
    and (@reach == :everywhere or (@reach == :front_page) == (other.reach == :front_page))
}

// The verdict on each line, by its address as that's written.
pub type Said = Map<Text, Verdict?>

// One address's own verdict, or lack of one. `by_line` is for when the places change again.
pub data Apart { verdict: Verdict?, by_line: Said }

// `at_front_page` has only the contents whose verdict there, or lack of one, differs from the rest.
// `apart` goes by content, and then by address.
pub data Verdicts {
  by_content: Map<Text, Verdict> = Map(),
  at_front_page: Map<Text, Verdict?> = Map(),
  apart: Map<Text, Map<Text, Apart>> = Map(),
}

pub fn Verdicts.on(self, subject: Subject) -> Verdict? {
  if subject.reach is :only_at(address) {
    return (try @apart.get(subject.content)?.get(address)).verdict
  }

  if subject.reach == :front_page and @at_front_page.get(subject.content) is some(own) {
    return own
  }

  @by_content.get(subject.content)
}

pub fn Verdicts.is_apart(self, content: Str, address: Str) -> Bool {
  @apart.get(content) is some(own) and own.has(address)
}

pub spec fn Verdicts.calls_an_error(self, content: Str) -> Bool {
  @by_content.get(content) is some(:error)
    or @at_front_page.get(content) is some(some(:error))
    or (@apart.get(content) is some(own) and any _, it in own { it.verdict is some(:error) })
}

// With no verdict, this takes back what was said.
pub fn Verdicts.set(edit self, subject: Subject, verdict: Verdict?) {
  claim every other: Subject {
    @on(other) == if subject.covers(other) { verdict } else { (old self).on(other) }
  }

  // No other address is set apart, and one only rejoins the rest if nothing is said of those.
  claim every named: Text {
    every address: Text {
      if (old self).is_apart(named, address) {
        @is_apart(named, address) or not (@by_content.has(named) or @at_front_page.has(named))
      } else {
        not @is_apart(named, address)
          or subject == Subject { content: named, reach: :only_at(address) }
      }
    }
  }

  content = subject.content
  if subject.reach is :only_at(address) {
    edit own = @apart
      .get_or_insert(content, Map())
      .get_or_insert(address, Apart { verdict, by_line: Said() })
    own = Apart { verdict, by_line: Map.of(own.by_line.keys(), written => (written, verdict)) }
  } else {
    @set_for_the_rest(subject, verdict)
  }

  // An address of which nothing is said rejoins the rest, once nothing is said of those.
  if not @by_content.has(content)
      and not @at_front_page.has(content)
      and edit @apart.get(content) is some(own) {
    own.retain((_, it) => it.verdict is not none)
    if own.is_empty() { _ = @apart.swap_remove(content) }
  }
}

fn Verdicts.set_for_the_rest(edit self, subject: Subject, verdict: Verdict?) {
  content = subject.content
  at_front_page = if subject.reach == :other_addresses {
    @on(Subject { content, reach: :front_page })
  } else {
    verdict
  }

  if subject.reach != :front_page {
    if verdict is some(given) {
      @by_content[content] = given
    } else {
      _ = @by_content.swap_remove(content)
    }
  }

  if at_front_page == @by_content.get(content) {
    _ = @at_front_page.swap_remove(content)
  } else {
    @at_front_page[content] = at_front_page
  }
}
