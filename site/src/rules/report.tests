import ./inventory
import ./site
import ./verdicts { Verdicts }

fn merged(a: Str, b: Str) -> Text {
  crawls = capture.collect(inventory.read(a), inventory.read(b))
  merged_csv(plan.make(site.survey(crawls, Verdicts {}), Map(), 720h, :later), crawls.home)
}

test "a merged inventory reads back as a crawl, and no title runs as a formula" {
  sheet = merged(
    "url,time,size,hash,embeds,title\nclub.org/,2004-03-01,10,aa,a.css //cdn.net/b.js,\"=1+1, he said\"",
    "/a.css,2006-03-01T10:00:00.250Z,20,SHA1:BB",
  )
  expect sheet.contains("'=1+1")
  again = inventory.read(sheet)
  expect again.problems.is_empty()
  expect again.entries.map(it => "{it.address} {it.time} {it.size} {it.fingerprint} {it.title}")
    == [
      "http://club.org/ 2004-03-01T00:00:00.000Z 10 aa =1+1, he said",
      "http://club.org/a.css 2006-03-01T10:00:00.250Z 20 SHA1:BB ",
    ]
  expect again.entries[0].embeds.map(it => it.text)
    == ["http://club.org/a.css", "http://cdn.net/b.js"]
}
