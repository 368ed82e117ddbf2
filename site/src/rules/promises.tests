// The proofs begin once the text has been read. These check the same rules from what's pasted.

fn plan_of(a: Str, b: Str, limit: Limit = 720h) -> Plan {
  crawls = capture.collect(inventory.read(a), inventory.read(b))
  plan.make(site.survey(crawls, Verdicts {}), Choices(), limit, :later)
}

fn kept_at(made: Plan, at: Str) -> Text? { made.outcomes.get(at)?.kept_copy()?.content }

const good_page = "/a.html,2004-03-01,10,good"

test "a failure doesn't displace a good copy, however its status is written" {
  status = each("404.0", "HTTP/1.1 404 Not Found", "404: gone", "Not Found", "timed out")
  made = plan_of(good_page, "url,time,size,hash,status\n/a.html,2006-03-01,10,bad,{status}")
  expect kept_at(made, "/a.html") == "good"
}
