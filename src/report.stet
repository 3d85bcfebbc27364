// The text that the command prints.
import big { Nat }
import unicode
import ./bands { Band }
import ./chance { Chance }
import ./figures
import ./plan { LeftOut, Plan }
import ./ranking { Advice }
import ./ring { Ring }
import ./risk { Prospect }
import ./verdict { Verdict }
import ./work_order { Job, WorkOrder }

pub data Style { is_exact: Bool, has_all_rows: Bool, max_ranked: Int, max_planned: Int? }

pub fn write(ring: Ring, style: Style) -> Text {
  var sections: List<Text> = [
    ring_section(ring),
    risk_section(ring),
    breakdown_section(ring, style),
  ]

  // A long ring's ranking is large, so it's made after the breakdown, and dropped before the plan.
  advice = ranking.advise(ring)
  top_choice = advice.top_choice()
  sections.push(advice_section(advice, style))
  sections.push(plan_section(ring, top_choice, style))
  sections.filter(section => not section.is_empty()).join("\n")
}

// Says how the file was understood, so that a slip in it gets noticed.
fn ring_section(ring: Ring) -> Text {
  weak = ring.bolts.count(bolt => bolt is :found_weak)
  sound = ring.bolts.count(bolt => bolt is :found_sound)
  size = ring.bolts.size.with_noun("bolt", "bolts")
  var text = "A ring of {size}, with {weak} found weak and {sound} found sound\n"
  for rule in ring.rules {
    text.add("Forbidden: {rule.weak} or more weak among any {rule.width} in a row\n")
  }

  if not ring.unreachable.is_empty() {
    text.add("Unreachable: {ring.unreachable.size} of {ring.bolts.size}\n")
  }

  text
}

fn risk_section(ring: Ring) -> Text {
  (rounded, exact) = overall_figures(ring)
  "Chance of a forbidden cluster: {rounded}\nExactly: {exact}\n"
}

fn overall_figures(ring: Ring) -> (Text, Text) {
  claim if risk.overall(ring) returns value {
    figures.is_percent_for(result.0, value) and figures.is_fraction_for(result.1, value)
  }

  overall = risk.overall(ring)
  (figures.percent(overall), figures.fraction(overall))
}

fn breakdown_section(ring: Ring, style: Style) -> Text {
  var lines: List<List<Text>> = [
    ["Weak", "Patterns", "Forbidden", "Chance", "With a cluster", "Risk if so"],
  ]
  for band in bands.of(ring, style.has_all_rows) { lines.push(breakdown_line(band, style)) }

  titled_table("By number of weak bolts", lines)
}

fn breakdown_line(band: Band, style: Style) -> List<Text> {
  claim result is [_, patterns, forbidden, this_many, with_cluster, if_so]
    and style.shows_count(patterns, band.totals.patterns)
    and style.shows_count(forbidden, band.totals.forbidden)
    and style.shows_chance(this_many, band.totals.chance)
    and style.shows_chance(with_cluster, band.totals.risk_share)
    and if band.risk_if_so is some(value) { style.shows_chance(if_so, value) } else { if_so == "-" }

  [
    if band.fewest == band.most { "{band.most}" } else { "{band.fewest}-{band.most}" },
    style.count(band.totals.patterns),
    style.count(band.totals.forbidden),
    style.chance(band.totals.chance),
    style.chance(band.totals.risk_share),
    band.risk_if_so.map(value => style.chance(value)) else "-",
  ]
}

fn advice_section(take advice: Advice, style: Style) -> Text {
  match advice {
    :already_broken =>
      "The bolts found weak already break a rule, so no check would lower the risk.\n"
        + "Once a weak bolt has been replaced, list it as sound.\n"
    :no_useful_check => "No single check would lower the risk.\n"
    :ranked(ranked) => ranking_table(ranked, style)
  }
}

// This is empty if no plan was asked for, or if it has no steps and no bolts are due.
fn plan_section(ring: Ring, top_choice: Prospect?, style: Style) -> Text {
  proved require ranking.is_top_choice(top_choice, ring)

  max_checks = style.max_planned else return ""
  chosen = plan.of(ring, top_choice, max_checks)
  plan_table(chosen, not ring.due.is_empty(), style) + left_out_lines(chosen.left_out)
}

fn plan_table(plan: Plan, says_why: Bool, style: Style) -> Text {
  if plan.steps.is_empty() { return "" }
  lines = plan_lines(plan, says_why, style)
  titled_table("Plan (each step takes the earlier bolts to be sound)", lines)
}

fn left_out_lines(left: LeftOut) -> Text {
  due_line("already inspected", left.inspected)
    + due_line("unreachable", left.unreachable)
    + due_line("beyond this plan", left.beyond_plan)
}

fn due_line(reason: Str, positions: [Int]) -> Text {
  if positions.is_empty() { return "" }
  "Due but {reason}: {positions.map(at => "{at + 1}").join(" ")}\n"
}

fn ranking_table(ranked: [Prospect], style: Style) -> Text {
  best = ranked.first_items(style.max_ranked)
  title = "Next bolt to check (the best {best.size} of {ranked.size})"
  titled_table(title, prospect_lines("Rank", best, style))
}

fn plan_lines(plan: Plan, says_why: Bool, style: Style) -> List<List<Text>> {
  claim result.size == 1 + plan.steps.size
  claim every place, step in plan.steps { style.shows_prospect(result[1 + place], step) }

  // The due steps come first, and only they are marked as due.
  claim every place, line in result[1..] {
    if says_why {
      line is [_, _, _, _, why] and why == (if place < plan.due_count { "due" } else { "best" })
    }
  }

  lines = prospect_lines("Step", plan.steps, style)
  if not says_why { return lines }
  List.filled_by(lines.size, row => {
    why = if row == 0 { "Why" } else if row <= plan.due_count { "due" } else { "best" }
    lines[row] + [why]
  })
}

fn prospect_lines(first_heading: Str, prospects: [Prospect], style: Style) -> List<List<Text>> {
  claim result.size == 1 + prospects.size
  claim every place, prospect in prospects {
    result[1 + place].size == 4 and style.shows_prospect(result[1 + place], prospect)
  }

  var lines: List<List<Text>> = [
    [first_heading, "Bolt", "Risk if sound or replaced", "Risk if left weak"],
  ]
  for index, prospect in prospects { lines.push(prospect_line(index, prospect, style)) }

  lines
}

fn prospect_line(index: Int, prospect: Prospect, style: Style) -> List<Text> {
  claim result.size == 4 and style.shows_prospect(result, prospect)

  [
    "{index + 1}",
    "{prospect.at + 1}",
    style.chance(prospect.if_sound),
    style.chance(prospect.if_weak),
  ]
}

// This follows the rest of the report, if the file gives an acceptable risk.
pub fn verdict_section(limit: Chance, found: Verdict, style: Style) -> Text {
  "Acceptable risk: {style.chance(limit)}\n" + match found {
    :acceptable => "Verdict: acceptable\n"
    :too_high(order) => "Verdict: too high\n\n{work_table(order, style)}"
    :beyond_help(least_risk) => "Verdict: too high, whatever work is done\n"
      + "Least risk that work can leave: {style.chance(least_risk)}\n"
  }
}

fn work_table(order: WorkOrder, style: Style) -> Text {
  var lines: List<List<Text>> = [["Bolt", "Job", "Risk if skipped"]]
  for job in order.jobs { lines.push(job_line(job, style)) }

  titled_table("Work order", lines) + "Risk after the work: {style.chance(order.risk_after)}\n"
}

fn job_line(job: Job, style: Style) -> List<Text> {
  claim result is [number, action, if_skipped]
    and parsed_int(number) == job.at + 1
    and action == (if job.action is :replace { "replace" } else { "inspect" })
    and style.shows_chance(if_skipped, job.if_skipped)

  ["{job.at + 1}", job.action.name, style.chance(job.if_skipped)]
}

fn titled_table(title: Str, lines: [List<Text>]) -> Text {
  "{title}:\n{unicode.format_table(lines, List.filled(lines[0].size, unicode.Align.right))}"
}

fn Style.chance(self, value: Chance) -> Text {
  if @is_exact { figures.fraction(value) } else { figures.percent(value) }
}

fn Style.count(self, value: Nat) -> Text {
  if @is_exact { value.decimal() } else { figures.count(value) }
}

spec fn Style.shows_chance(self, text: [u8], value: Chance) -> Bool {
  if @is_exact { figures.is_fraction_for(text, value) } else { figures.is_percent_for(text, value) }
}

spec fn Style.shows_prospect(self, line: [Text], prospect: Prospect) -> Bool {
  line is [_, number, if_sound, if_weak, ..]
    and parsed_int(number) == prospect.at + 1
    and @shows_chance(if_sound, prospect.if_sound)
    and @shows_chance(if_weak, prospect.if_weak)
}

spec fn Style.shows_count(self, text: [u8], count: Nat) -> Bool {
  if @is_exact { text == decimal(count.value()) } else { figures.is_count_for(text, count.value()) }
}
