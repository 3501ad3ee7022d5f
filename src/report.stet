// Puts an assessment into words.
import printf
import ./assessment { Assessment, Findings, Grade }
import ./causes { Cause, Risk }
import ./collection { Collection }
import ./pedigree { LotId }
import ./pollen
import ./records { Days, Location, Lot, Meters }
import ./trails

// A lot's grade and its own causes, and for each parent that passes on a risk, the chain to the
// nearest planting that the risk comes from.
pub fn entry(assessment: Assessment, id: LotId) -> Text {
  collection = assessment.collection
  var text = heading(assessment, id)
  for risk in Risk.all {
    text.add(findings_lines(collection, id, assessment.findings(id, risk), "  "))

    // Every lot in a loop inherits the loop's doubt, which would only repeat the error.
    if risk is :doubt and collection.pedigree.is_own_ancestor(id) { continue }
    for parent in collection.pedigree.parents[id] {
      if not assessment.carries(parent, risk) { continue }
      chain = [id] + assessment.chain(parent, risk)
      if chain[1..].has(id) { continue }  // It's the lot's own risk, come back around a loop.
      source = chain[chain.size - 1]
      text.add(inherited_lines(collection, chain, risk, assessment.findings(source, risk)))
    }
  }

  text
}

// Like `entry`, but leaves nothing out: it has every ancestor that a risk comes from, nearest
// first, with all of its causes. That can be long, so it's passed to `add` in pieces.
pub fn history<E>(assessment: Assessment, id: LotId, add: fn(Str) fails E) {
  collection = assessment.collection
  is_this_lot = List.filled_by(collection.lots.size, other => other == id)
  ancestry = trails.search(collection.pedigree.parents, is_this_lot)
  ancestors = ancestry.nearest_first()

  add(heading(assessment, id))
  for risk in Risk.all {
    for source in ancestors {
      if assessment.findings(source, risk).count == 0 { continue }
      all = causes.find(collection, source, risk)
      findings = Findings { first: all, count: all.size }
      if source == id {
        add(findings_lines(collection, id, findings, "  "))
      } else {
        add(inherited_lines(collection, ancestry.way_back(source).reversed(), risk, findings))
      }
    }
  }
}

pub fn summary(grades: [Grade]) -> Text {
  counts =
    Grade.all.map(grade => "{grades.count(each => each == grade).with_commas()} {grade.name}")
  line("{grades.size.with_noun("lot")}: {counts.join(", ")}")
}

fn heading(assessment: Assessment, id: LotId) -> Text {
  lot = assessment.collection.lots[id]
  line("{assessment.grade(id).name.upper_ascii().pad_end(7)}  {lot.name.text}  {kind(lot)}")
}

// `findings` are those of the last lot in the chain.
fn inherited_lines(collection: Collection, chain: [LotId], risk: Risk, findings: Findings) -> Text {
  line("  inherits a {risk.name}: {chain_text(collection, chain)}")
    + findings_lines(collection, chain[chain.size - 1], findings, "    ")
}

fn findings_lines(collection: Collection, id: LotId, findings: Findings, indent: Str) -> Text {
  name = collection.lots[id].name.text
  var text = ""
  for cause in findings.first {
    text.add(line("{indent}{name} {explain(collection, id, cause)}"))
  }

  left_out = findings.count - findings.first.size
  if left_out > 0 {
    text.add(line("{indent}and {left_out.with_noun("more reason")}, which --lot lists"))
  }

  text
}

// The rest of a sentence that begins with the lot's name.
fn explain(collection: Collection, id: LotId, cause: Cause) -> Text {
  lot = collection.lots[id]
  match cause {
    :exposed_to(other) => explain_exposure(collection, lot, collection.lots[other])
    :parent_of_other_variety(parent) => {
      stranger = collection.lots[parent]
      "was sown from {stranger.name.text}, which is {kind(stranger)}"
    }
    :own_ancestor =>
      "is its own ancestor: {chain_text(collection, collection.pedigree.loop_through(id))}"
    :no_location => "has no location"
    :no_bloom_start => "has no date for the start of its bloom"
    :no_bloom_end => "has no date for the end of its bloom"
    :no_isolation_distance => "has no isolation distance for its species, {lot.species.text}"
    :unlisted_parent(name) => "was sown from {name}, which isn't in the records"
    :maybe_exposed_to(other) =>
      "may have bloomed near {with_variety(collection.lots[other])}: too little is recorded to tell"
  }
}

fn explain_exposure(collection: Collection, lot: Lot, other: Lot) -> Text {
  (some(here), some(there), some(limit)) = (
    lot.location,
    other.location,
    collection.isolation_distance(lot),
  ) else panic("an exposure has both locations and a distance")
  Days { first, last } =
    pollen.shared_days(lot.bloom, other.bloom) else panic("an exposure has a shared day")

  days = if first == last { "on {first}" } else { "{first} to {last}" }
  "grew {gap_text(here, there)} m from {with_variety(other)}, "
    + "within {limit.text().without_trailing_zeros()} m; both bloomed {days}"
}

// This is rounded to the millimeter, and is only for showing.
fn gap_text(a: Location, b: Location) -> Text {
  millimeters = F64((a.x - b.x).units).hypot(F64((a.y - b.y).units))
  (millimeters / 1000).to_fixed(3).without_trailing_zeros()
}

fn chain_text(collection: Collection, chain: [LotId]) -> Text {
  chain.map(id => collection.lots[id].name.text[..]).join(" <- ")
}

fn kind(lot: Lot) -> Text { "{lot.variety.text} ({lot.species.text})" }

fn with_variety(lot: Lot) -> Text { "{lot.name.text} ({lot.variety.text})" }

// Every line goes through here, so that a name can't fake a line or control the terminal.
fn line(text: Str) -> Text { printf.replace_control_chars(text) + "\n" }
