// What the volunteer has said of each content, which overrules every sign.
import json { Json }

pub type Verdict = real | error

// Which of a content's copies are judged together. Some servers answer every missing address with
// the front page, so that can be real at home and an error page everywhere else.
pub type Reach = everywhere | front_page | other_addresses
pub data Subject { content: Text, reach: Reach }

// A verdict on this subject is one on the other too.
pub spec fn Subject.covers(self, other: Subject) -> Bool {
  @content == other.content
    and (@reach == :everywhere or (@reach == :front_page) == (other.reach == :front_page))
}

// `at_front_page` has only the contents whose verdict there, or lack of one, differs from the rest.
pub data Verdicts {
  by_content: Map<Text, Verdict> = Map(),
  at_front_page: Map<Text, Verdict?> = Map(),
}

pub Verdicts is Json { by_content as "verdicts" }

pub fn Verdicts.on(self, subject: Subject) -> Verdict? {
  if subject.reach == :front_page and @at_front_page.get(subject.content) is some(own) {
    return own
  }

  @by_content.get(subject.content)
}

pub spec fn Verdicts.calls_an_error(self, content: Str) -> Bool {
  @by_content.get(content) is some(:error) or @at_front_page.get(content) is some(some(:error))
}

// With no verdict, this takes back what was said.
pub fn Verdicts.set(edit self, subject: Subject, verdict: Verdict?) {
  claim every other: Subject {
    @on(other) == if subject.covers(other) { verdict } else { (old self).on(other) }
  }

  content = subject.content
  at_front_page = if subject.reach == :other_addresses {
    @on(Subject { content, reach: :front_page })
  } else {
    verdict
  }

  if subject.reach != :front_page {
    if verdict is some(given) {
      @by_content[content] = given
    } else {
      _ = @by_content.swap_remove(content)
    }
  }

  if at_front_page == @by_content.get(content) {
    _ = @at_front_page.swap_remove(content)
  } else {
    @at_front_page[content] = at_front_page
  }
}
