// The second and third rules, and those on unchecked pages, late captures and the download. Each is
// stated from the inventories to the plan that the page shows. The first is in error_promises.stet.
import time { Date }
import ./assembly { Limit }
import ./capture { Capture, Crawls }
import ./catalog { Catalog }
import ./inventory { Inventory }
import ./kind
import ./merge { Choices, Outcomes }
import ./places { Places }
import ./plan { Plan }
import ./propose { Era }
import ./report
import ./site { Files }
import ./verdicts { Verdicts }

// A page whose pieces were captured further apart than the limit is always marked as mixed. Each
// trail leads from the page to one of its pieces, through any number of stylesheets or frames.
// plan.make claims the first requirement of every plan.
pub proof fn mixed_pages_are_marked(
  made: Plan,
  limit: Limit,
  page: Text,
  one: [Text],
  other: [Text],
) {
  require plan.has_every_page(made.pages, made.outcomes, limit)
  require made.outcomes.get(page) is some(:kept(it)) and it.is_page()
  require is_trail(one, page, made.outcomes) and is_trail(other, page, made.outcomes)
  require made.outcomes.get(one[one.size - 1]) is some(:kept(late))
    and made.outcomes.get(other[other.size - 1]) is some(:kept(early))
    and late.entry.time - early.entry.time > limit
  claim made.is_mixed(page)

  trails_stay_within(one, page, made.pages[page].pieces, made.outcomes)
  trails_stay_within(other, page, made.pages[page].pieces, made.outcomes)
}

// A page with unknown pieces is always marked unchecked. The trail leads from the page to a kept
// page or stylesheet, which may be the page itself, of which no line says all that it embeds.
pub proof fn unchecked_pages_are_marked(
  crawls: Crawls,
  verdicts: Verdicts,
  choices: Choices,
  limit: Limit,
  era: Era,
  page: Text,
  trail: [Text],
) {
  claim if site.survey(crawls, verdicts) returns files {
    if plan.make(files, choices, limit, era) returns made
        and leads_to_unknown_pieces(trail, page, made.outcomes, crawls) {
      made.is_unchecked(page)
    }
  }

  files = site.survey(crawls, verdicts)
  made = plan.make(files, choices, limit, era)
  if leads_to_unknown_pieces(trail, page, made.outcomes, crawls) {
    trails_stay_within(trail, page, made.pages[page].pieces, made.outcomes)
    unlisted_pieces_are_unknown(crawls, files, made, trail[trail.size - 1])
  }
}

// The trails above follow what the inventories say: each kept copy is a line of one, at that line's
// address, and embeds every file that the line names.
pub proof fn kept_copies_are_as_listed(
  a: Inventory,
  b: Inventory,
  given: Places,
  last_day: Date?,
  verdicts: Verdicts,
  choices: Choices,
  limit: Limit,
  era: Era,
  at: Text,
) {
  claim if capture.collect(a, b, given: given, last_day: last_day) returns crawls
      and capture.catalog_of(a, b, crawls.places, last_day) returns catalog {
    if site.survey(crawls, verdicts) returns files {
      if plan.make(files, choices, limit, era) returns made
          and made.outcomes.get(at) is some(:kept(it)) {
        it.address == at
          and capture.is_from_a_line(it, a, b, crawls.places)
          and capture.has_its_embeds(it, crawls.places, catalog)
      }
    }
  }

  crawls = capture.collect(a, b, given: given, last_day: last_day)
  made = plan.make(site.survey(crawls, verdicts), choices, limit, era)
  if made.outcomes.get(at) is some(:kept(it)) {
    prove it.address == at and any line in crawls.captures { site.is_same_copy(it, line) }
  }
}

// No late capture is ever kept, whatever the volunteer has chosen or called real.
pub proof fn late_captures_are_never_kept(
  a: Inventory,
  b: Inventory,
  given: Places,
  last_day: Date?,
  verdicts: Verdicts,
  choices: Choices,
  limit: Limit,
  era: Era,
  at: Text,
) {
  claim if capture.collect(a, b, given: given, last_day: last_day) returns crawls {
    if site.survey(crawls, verdicts) returns files {
      if plan.make(files, choices, limit, era) returns made
          and made.outcomes.get(at) is some(:kept(it)) {
        not capture.is_on_a_later_day(it.entry.time, last_day)
      }
    }
  }

  crawls = capture.collect(a, b, given: given, last_day: last_day)
  made = plan.make(site.survey(crawls, verdicts), choices, limit, era)
  if made.outcomes.get(at) is some(:kept(it)) {
    prove not it.is_late() and any line in crawls.captures { site.is_same_copy(it, line) }
  }
}

// The date costs no file that was captured in time. Unless there's a choice at its address, a copy
// is kept there, or else all that aren't late are error pages.
pub proof fn captures_in_time_still_count(
  a: Inventory,
  b: Inventory,
  given: Places,
  last_day: Date?,
  verdicts: Verdicts,
  choices: Choices,
  limit: Limit,
  era: Era,
  line: Capture,
) {
  require not choices.has(line.address) and not capture.is_on_a_later_day(line.entry.time, last_day)
  claim if capture.collect(a, b, given: given, last_day: last_day) returns crawls
      and crawls.captures.has(line) {
    if site.survey(crawls, verdicts) returns files {
      if plan.make(files, choices, limit, era) returns made {
        made.outcomes.get(line.address) is some(:kept(_) | :hole(:only_errors))
      }
    }
  }
}

// Every address in either crawl is either kept once or listed as a hole.
pub proof fn nothing_is_lost(
  a: Inventory,
  b: Inventory,
  given: Places,
  last_day: Date?,
  verdicts: Verdicts,
  choices: Choices,
  limit: Limit,
  era: Era,
) {
  claim if capture.collect(a, b, given: given, last_day: last_day) returns crawls {
    if site.survey(crawls, verdicts) returns files {
      if plan.make(files, choices, limit, era) returns made {
        is_listed_once(a, crawls.places, made)
          and is_listed_once(b, crawls.places, made)
          and every it in crawls.captures {
            every embed in it.embeds { plan.times_listed(embed, made) == 1 }
          }
      }
    }
  }
}

// So is every file that a line embeds, even if that line can't be read.
pub proof fn no_embed_is_lost(
  a: Inventory,
  b: Inventory,
  given: Places,
  last_day: Date?,
  verdicts: Verdicts,
  choices: Choices,
  limit: Limit,
  era: Era,
) {
  claim if capture.collect(a, b, given: given, last_day: last_day) returns crawls
      and capture.catalog_of(a, b, crawls.places, last_day) returns catalog {
    if site.survey(crawls, verdicts) returns files {
      if plan.make(files, choices, limit, era) returns made {
        lists_embeds_once(a, crawls, catalog, made) and lists_embeds_once(b, crawls, catalog, made)
      }
    }
  }
}

// The merged inventory has a row for each kept address, which is about the copy that's kept there.
pub proof fn rows_follow_the_plan(
  crawls: Crawls,
  verdicts: Verdicts,
  choices: Choices,
  limit: Limit,
  era: Era,
) {
  claim if site.survey(crawls, verdicts) returns files {
    if plan.make(files, choices, limit, era) returns made {
      if report.merged_rows(made, crawls.places.host) returns rows {
        rows.size == made.kept.size and every i, at in made.kept {
          made.outcomes.get(at) is some(:kept(it))
            and it.address == at
            and report.is_row_for(rows[i], it, made, crawls.places.host)
        }
      }
    }
  }
}

spec fn lists_embeds_once(
  inventory: Inventory,
  crawls: Crawls,
  catalog: Catalog,
  made: Plan,
) -> Bool {
  (every entry in inventory.entries {
    any it in crawls.captures {
      it.entry == entry
        and capture.has_its_embeds(it, crawls.places, catalog)
        and every embed in it.embeds { plan.times_listed(embed, made) == 1 }
    }
  })
    and capture.has_unread_embeds(crawls.unread, inventory.problems, crawls.places, catalog)
    and every named in crawls.unread { plan.times_listed(named, made) == 1 }
}

spec fn is_listed_once(inventory: Inventory, places: Places, made: Plan) -> Bool {
  (every entry in inventory.entries {
    plan.times_listed(places.address_of(entry.address), made) == 1
  })
    and every problem in inventory.problems {
      if problem.address is some(written) {
        plan.times_listed(places.address_of(written), made) == 1
      }
    }
}

spec fn is_trail(trail: [Text], page: Str, outcomes: Outcomes) -> Bool {
  trail.size > 0 and trail[0] == page and every i in 1..trail.size {
    outcomes.get(trail[i - 1]) is some(:kept(it)) and it.embeds.has(trail[i])
  }
}

spec fn leads_to_unknown_pieces(
  trail: [Text],
  page: Str,
  outcomes: Outcomes,
  crawls: Crawls,
) -> Bool {
  is_trail(trail, page, outcomes)
    and outcomes.get(page) is some(:kept(first))
    and first.is_page()
    and has_unlisted_pieces(trail[trail.size - 1], outcomes, crawls)
}

spec fn has_unlisted_pieces(at: Str, outcomes: Outcomes, crawls: Crawls) -> Bool {
  outcomes.get(at) is some(:kept(it))
    and (it.is_page() or kind.of(it.address) == :style)
    and every twin in crawls.captures {
      if twin.address == at and twin.content == it.content {
        not twin.entry.has_embeds_column or twin.entry.marks.has(:unchecked)
      }
    }
}

proof fn unlisted_pieces_are_unknown(crawls: Crawls, files: Files, made: Plan, at: Text) {
  require files.get(at) is some(copies) and every it in copies {
    it.address == at and any line in crawls.captures { site.is_same_copy(it, line) }
  }

  require plan.has_every_unknown(made.unknown, files, made.outcomes)
  require has_unlisted_pieces(at, made.outcomes, crawls)
  claim made.unknown.has(at)
}

proof fn trails_stay_within(trail: [Text], page: Str, pieces: [Text], outcomes: Outcomes) {
  require is_trail(trail, page, outcomes) and assembly.has_every_piece(pieces, page, outcomes)
  claim pieces.has(trail[trail.size - 1])

  if trail.size > 1 {
    trails_stay_within(trail[..trail.size - 1], page, pieces, outcomes)
  }
}
