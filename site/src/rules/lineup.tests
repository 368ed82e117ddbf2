import ./capture { Crawls }
import ./decisions { Decisions }
import ./health { Health }
import ./helpers { crawls_from }
import ./kind
import ./site
import ./verdicts { Verdict }

table Spot | address: Str {
  front    | "/"
  index    | "/index.html"
  query    | "/?page=2"
  article  | "/a.html"
  picture  | "/c.gif"
}

type Content = ff | aa
type Flaw = refused | odd_title | small
data Line { spot: Spot, content: Content, flaw: Flaw? }

// A press of one row's button. With no verdict, it takes back what was said.
data Press { row: u8, verdict: Verdict? }

fn crawls_of(lines: [Line]) -> Crawls {
  var text = "address,time,fingerprint,size,status,title\n"
  for line in lines {
    facts = match line.flaw {
      none => "9000,200,"
      some(:refused) => "9000,404,"
      some(:odd_title) => "9000,200,Under construction"
      some(:small) => "10,200,"
    }

    text.add("{line.spot.address},2004-03-01,{line.content.name},{facts}\n")
  }

  crawls_from(text, "")
}

fn copies_in(files: Files) -> List<Capture> { files.values().flatten() }

fn is_in(group: Group, it: Capture) -> Bool {
  it.content == group.example.content and group.addresses.has(it.address)
}

test "a suspect front page shares no row with another page, and no other content is split" (
  lines: [Line; 6],
) {
  files = site.survey(crawls_of(lines), Verdicts {})
  groups = of(files, Verdicts {})
  copies = copies_in(files)
  for it in copies.filter(it => it.health != :good) {
    [group] = groups.filter(group => is_in(group, it)) else panic("it has just one row")
    same = copies.filter(other => other.content == it.content)
    at_front =
      same.filter(other => kind.is_front_page(other.address, "/") and other.health is :suspect(_))
    if at_front.has(it) {
      expect group.addresses.all(address => kind.is_front_page(address, "/"))
      expect at_front.all(other => is_in(group, other))
      if same.any(other => not is_in(group, other)) { expect group.example.health is :suspect(_) }
    } else if at_front.is_empty() {
      expect same.all(other => is_in(group, other))
    } else if not kind.is_front_page(it.address, "/") {
      expect same.all(other => kind.is_front_page(other.address, "/") or is_in(group, other))
    }
  }
}

test "what's said of a row holds for all its copies and no others, until it's taken back" (
  lines: [Line; 6],
  presses: List<Press>,
) {
  crawls = crawls_of(lines)
  var decided = Decisions {}
  var files = site.survey(crawls, decided.verdicts)
  unjudged = copies_in(files)
  rows = of(files, decided.verdicts).map(group => group.addresses)
  if rows.is_empty() { return }

  var expected: List<Health> = unjudged.map(it => it.health)
  for press in presses {
    group = of(files, decided.verdicts)[press.row % rows.size]
    match press.verdict {
      some(verdict) => decided.pass_verdict(group.subject, verdict, files, crawls.places)
      none => decided.forget_verdict(group.subject)
    }

    for i, it in unjudged {
      if not is_in(group, it) { continue }
      expected[i] = match press.verdict {
        some(:real) => :good
        some(:error) => :error(:marked_by_hand)
        none => it.health
      }
    }

    files = site.survey(crawls, decided.verdicts)
    expect copies_in(files).map(it => it.health) == expected
    expect of(files, decided.verdicts).map(row => row.addresses) == rows
  }
}
