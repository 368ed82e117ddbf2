// What the volunteer has said of each content, which overrules every sign.

pub type Verdict = real | error

// Where some copies can have a verdict of their own. Some servers answer every missing address with
// the front page, so that can be real there and an error page everywhere else. A former front page
// keeps its verdict at its address.
pub type Location = front_page | address(Text)

// Which of a content's copies are judged together. An address that has an exception is in no reach
// but its own.
pub type Reach = everywhere | other_addresses | only(Location)
pub data Subject { content: Text, reach: Reach }

// A verdict on this subject is one on the other too.
pub spec fn Subject.covers(self, other: Subject) -> Bool {
  if @reach is :only(:address(_)) or other.reach is :only(:address(_)) { return self == other }
  @content == other.content
    and (@reach is :everywhere or (@reach is :only(_)) == (other.reach is :only(_)))
}

// The verdict on each line, by its address as that's written.
pub type Said = Map<Text, Verdict?>

// One location's own verdict, or lack of one. An address has `by_line`, for when the places change
// again.
pub data Exception { verdict: Verdict?, by_line: Said }

// `exceptions` goes by content too.
pub data Verdicts {
  by_content: Map<Text, Verdict> = Map(),
  exceptions: Map<Text, Map<Location, Exception>> = Map(),
}

pub fn Verdicts.on(self, subject: Subject) -> Verdict? {
  if subject.reach is :only(location) {
    if @exception(subject.content, location) is some(own) { return own }

    // An address is only a subject while it has an exception.
    if location is :address(_) { return none }
  }

  @by_content.get(subject.content)
}

// The verdict of the exception at this location, if there's an exception.
fn Verdicts.exception(self, content: Str, location: Location) -> Verdict?? {
  some((try @exceptions.get(content)?.get(location)).verdict)
}

pub fn Verdicts.has_exception(self, content: Str, location: Location) -> Bool {
  @exception(content, location) is not none
}

pub spec fn Verdicts.calls_an_error(self, content: Str) -> Bool {
  @by_content.get(content) is some(:error)
    or (@exceptions.get(content) is some(own) and any _, it in own { it.verdict is some(:error) })
}

// With no verdict, this takes back what was said.
pub fn Verdicts.set(edit self, subject: Subject, verdict: Verdict?) {
  claim every other: Subject {
    @on(other) == if subject.covers(other) { verdict } else { (old self).on(other) }
  }

  // No other address gets an exception, and one only loses its own if nothing is said of the rest.
  claim every named: Text {
    every address: Text {
      if (old self).has_exception(named, :address(address)) {
        @has_exception(named, :address(address))
          or not (@by_content.has(named) or @has_exception(named, :front_page))
      } else {
        not @has_exception(named, :address(address))
          or subject == Subject { content: named, reach: :only(:address(address)) }
      }
    }
  }

  content = subject.content
  match subject.reach {
    :only(location) => @set_at(content, location, verdict)
    :everywhere => {
      @set_at(content, :front_page, verdict)
      @set_usual(content, verdict)
    }
    :other_addresses => {
      @set_at(content, :front_page, @on(Subject { content, reach: :only(:front_page) }))
      @set_usual(content, verdict)
    }
  }

  @drop_needless_exceptions(content)
}

fn Verdicts.set_at(edit self, content: Str, location: Location, verdict: Verdict?) {
  claim identical(@by_content, old @by_content)
  claim every named: Text {
    every at: Location {
      @exception(named, at)
        == if named == content and at == location {
          some(verdict)
        } else {
          (old self).exception(named, at)
        }
    }
  }

  edit own = @exceptions.get_or_insert(content, Map())
  lines = own.get(location)?.by_line.keys() else []
  own[location] = Exception { verdict, by_line: Map.of(lines, written => (written, verdict)) }
}

fn Verdicts.set_usual(edit self, content: Str, verdict: Verdict?) {
  if verdict is some(given) {
    @by_content[content] = given
  } else {
    _ = @by_content.swap_remove(content)
  }
}

// An exception goes when it agrees with the usual verdict. But an address's also gives it a row in
// Error pages, so that stays while anything is said of the rest.
fn Verdicts.drop_needless_exceptions(edit self, content: Str) {
  claim identical(@by_content, old @by_content)
  claim every named: Text {
    every at: Location {
      @exception(named, at)
        == if named == content and (old self).is_needless(content, at) {
          none
        } else {
          (old self).exception(named, at)
        }
    }
  }

  usual = copy @by_content.get(content)
  at_front_page = @on(Subject { content, reach: :only(:front_page) })
  is_any_said = usual is not none or at_front_page is not none
  if edit @exceptions.get(content) is some(own) {
    own.retain((location, it) => it.verdict != usual or (location is :address(_) and is_any_said))
    if own.is_empty() { _ = @exceptions.swap_remove(content) }
  }
}

spec fn Verdicts.is_needless(self, content: Str, location: Location) -> Bool {
  usual = @by_content.get(content)
  @exception(content, location) == some(usual)
    and (location is :front_page
      or (usual is none and @exception(content, :front_page) is not some(some(_))))
}
