// Puts an assessment into words.
import printf
import time
import ./assessment { Assessment, Findings, Grade, are_findings_of }
import ./cages
import ./causes { Cause, Risk, is_cause }
import ./chains { Ancestry, is_chain }
import ./collection { Collection, listed_isolation }
import ./lineage { is_lineage }
import ./pedigree { LotId }
import ./pollen
import ./records { Days, Location, Lot, Meters }

// A lot's grade and its own causes, and for each parent that passes on a risk, the chain to the
// nearest planting that the risk comes from.
pub fn entry(assessment: Assessment, id: LotId) -> Text {
  require id < assessment.collection.lots.size

  collection = assessment.collection
  var text = heading(assessment, id)
  for risk in Risk.all {
    text.add(findings_lines(collection, id, risk, assessment.findings(id, risk), "  "))

    // Every lot in a loop inherits the loop's doubt, which would only repeat the error.
    if risk is :doubt and collection.pedigree.is_own_ancestor(id) { continue }
    for chain in chains.through_parents(assessment, id, risk) {
      source = chain[chain.size - 1]
      text.add(inherited_lines(collection, id, chain, risk, assessment.findings(source, risk)))
    }
  }

  text
}

// Like `entry`, but leaves nothing out: it has every ancestor that a risk comes from, nearest
// first, with all of its causes. That can be long, so it's passed to `add` in pieces.
pub fn history<E>(assessment: Assessment, id: LotId, add: fn(Str) fails E) {
  require id < assessment.collection.lots.size

  collection = assessment.collection
  ancestry = Ancestry(collection.pedigree, id)
  ancestors = ancestry.nearest_first()

  add(heading(assessment, id))
  for risk in Risk.all {
    for source in ancestors {
      if assessment.findings(source, risk).count == 0 { continue }
      findings = all_findings(collection, source, risk)
      if source == id {
        add(findings_lines(collection, id, risk, findings, "  "))
      } else {
        add(inherited_lines(collection, id, ancestry.line_to(source), risk, findings))
      }
    }
  }
}

pub fn summary(grades: [Grade]) -> Text {
  counts =
    Grade.all.map(grade => "{grades.count(each => each == grade).with_commas()} {grade.name}")
  line("{grades.size.with_noun("lot")}: {counts.join(", ")}")
}

fn heading(assessment: Assessment, id: LotId) -> Text {
  lot = assessment.collection.lots[id]
  grade = assessment.grade(id).name.upper_ascii()
  line(
    "{grade.pad_end(7)}  {lot.name.text}  {kind(lot)}{protection(lot.is_bagged, lot.cage.is_used())}"
  )
}

// What the lot's row says, whether or not it helped.
table protection(is_bagged: Bool, is_caged: Bool) -> Str {
  false | false => ""
  true  | false => " [bagged]"
  false | true  => " [caged]"
  true  | true  => " [bagged, caged]"
}

fn all_findings(collection: Collection, id: LotId, risk: Risk) -> Findings {
  require id < collection.lots.size
  claim are_findings_of(result, collection, id, risk) and result.first.size == result.count

  all = causes.find(collection, id, risk)
  Findings { first: all, count: all.size }
}

// The `proved require`s from here on hold every caller to showing only what's true.
fn inherited_lines(
  collection: Collection,
  id: LotId,
  chain: [LotId],
  risk: Risk,
  findings: Findings,
) -> Text {
  proved require is_chain(collection, chain, id, risk)
  proved require are_findings_of(findings, collection, chain[chain.size - 1], risk)

  line("  inherits a {risk.name}: {chain_text(collection, chain)}")
    + findings_lines(collection, chain[chain.size - 1], risk, findings, "    ")
}

fn findings_lines(
  collection: Collection,
  id: LotId,
  risk: Risk,
  findings: Findings,
  indent: Str,
) -> Text {
  proved require are_findings_of(findings, collection, id, risk)

  name = collection.lots[id].name.text
  var text = ""
  for cause in findings.first {
    text.add(line("{indent}{name} {explain(collection, id, cause)}"))
  }

  left_out = findings.count - findings.first.size
  if left_out > 0 {
    text.add(line("{indent}and {left_out.with_noun("more reason")}, which --lot lists"))
  }

  text
}

// The rest of a sentence that begins with the lot's name.
fn explain(collection: Collection, id: LotId, cause: Cause) -> Text {
  proved require id < collection.lots.size
  proved require is_cause(collection, id, :flag, cause) or is_cause(collection, id, :doubt, cause)

  lot = collection.lots[id]
  match cause {
    :exposed_to(other) => explain_exposure(collection, lot, collection.lots[other])
    :parent_of_other_variety(parent) => {
      stranger = collection.lots[parent]
      "was sown from {stranger.name.text}, which is {kind(stranger)}"
    }
    :own_ancestor =>
      "is its own ancestor: {chain_text(collection, collection.pedigree.loop_through(id))}"
    :no_location => "has no location"
    :no_bloom_start => "has no date for the start of its bloom"
    :no_bloom_end => "has no date for the end of its bloom"
    :no_isolation_distance => "has no isolation distance for its species, {lot.species.text}"
    :unlisted_parent(name) => "was sown from {name}, which isn't in the records"
    :unfinished_parent(parent) => explain_early_start(lot, collection.lots[parent])
    :unidentified_blend(first, second) => {
      names = "{collection.lots[first].name.text} and {collection.lots[second].name.text}"
      "was sown from both {names}: the variety of neither is known"
    }
    :maybe_exposed_to(other) =>
      "may have bloomed near {with_variety(collection.lots[other])}: too little is recorded to tell"
    :both_unidentified(other) =>
      "may have crossed with {collection.lots[other].name.text}: the variety of neither is known"
  }
}

fn explain_exposure(collection: Collection, lot: Lot, other: Lot) -> Text {
  proved require pollen.was_exposed(lot, other, listed_isolation(collection, lot))
  claim never panics

  isolation = collection.isolation(lot)
  (some(here), some(there), some(limit)) = (lot.location, other.location, isolation.distance)
    else panic("an exposure has both locations and a distance")
  Days { first, last } =
    pollen.known_overlap(lot.bloom, other.bloom) else panic("an exposure has a shared day")

  proof pollen.sides_are_within_reach(here, there, limit)  // So gap_text can't overflow.
  days = if first == last { "on {first}" } else { "{first} to {last}" }
  "grew {gap_text(here, there)} m from {with_variety(other)}, "
    + "within {limit.text().without_trailing_zeros()} m; both bloomed {days}"
    + explain_cages(lot, other, Days { first, last }, isolation.cage_works)
}

// Says why a cage didn't prevent the flag, if one covered any of the days that both bloomed.
fn explain_cages(lot: Lot, other: Lot, days: Days, cage_works: Bool) -> Text {
  open_days = cages.count_open_days(lot.cage, other.cage, days)
  if open_days == time.days_between(days.first, days.last) + 1 { return "" }
  if not cage_works { return "; a cage counts only where cage_works is yes" }

  first = cages.first_open_day(lot.cage, other.cage, days) else panic("an exposure has an open day")
  "; neither was caged on {open_days} of those days, first on {first}"
}

fn explain_early_start(lot: Lot, parent: Lot) -> Text {
  proved require lot.bloom.start is not none and parent.bloom.end is not none

  (some(start), some(end)) = (lot.bloom.start, parent.bloom.end) else panic("both are required")
  "began to bloom on {start}, but its parent {parent.name.text} bloomed until {end}"
}

// This is rounded to the millimeter, and is only for showing.
fn gap_text(a: Location, b: Location) -> Text {
  millimeters = F64((a.x - b.x).units).hypot(F64((a.y - b.y).units))
  (millimeters / 1000).to_fixed(3).without_trailing_zeros()
}

fn chain_text(collection: Collection, chain: [LotId]) -> Text {
  proved require is_lineage(collection.pedigree.parents, chain)

  chain.map(id => collection.lots[id].name.text[..]).join(" <- ")
}

fn kind(lot: Lot) -> Text { "{lot.variety.text} ({lot.species.text})" }

fn with_variety(lot: Lot) -> Text { "{lot.name.text} ({lot.variety.text})" }

// Every line goes through here, so that a name can't fake a line or control the terminal.
fn line(text: Str) -> Text { printf.replace_control_chars(text) + "\n" }
