// The text that the command prints.
import big { Nat }
import unicode
import ./chance { Chance }
import ./figures
import ./ranking
import ./ring { Ring }
import ./risk { Prospect, Row }
import ./threats

pub data Style { is_exact: Bool, has_all_rows: Bool, max_ranked: Int, max_planned: Int? }

pub fn write(ring: Ring, style: Style) -> Text {
  [
    ring_section(ring),
    risk_section(ring),
    breakdown_section(ring, style),
    advice_section(ring, style),
  ].join("\n")
}

// Says how the file was understood, so that a slip in it gets noticed.
fn ring_section(ring: Ring) -> Text {
  weak = ring.bolts.count(bolt => bolt is :found_weak)
  sound = ring.bolts.count(bolt => bolt is :found_sound)
  size = ring.bolts.size.with_noun("bolt", "bolts")
  var text = "A ring of {size}, with {weak} found weak and {sound} found sound\n"
  for rule in ring.rules {
    text.add("Forbidden: {rule.weak} or more weak among any {rule.width} in a row\n")
  }

  text
}

fn risk_section(ring: Ring) -> Text {
  overall = risk.overall(ring)
  "Chance of a forbidden cluster: {figures.percent(overall)}\n"
    + "Exactly: {figures.fraction(overall)}\n"
}

fn breakdown_section(ring: Ring, style: Style) -> Text {
  // The findings rule out the lowest and the highest counts.
  rows = risk.breakdown(ring)
  fewest = ring.bolts.count(bolt => bolt is :found_weak)
  most = ring.bolts.count(bolt => bolt is not :found_sound)

  var lines: List<List<Text>> = [
    ["Weak", "Patterns", "Forbidden", "Chance", "With a cluster", "Risk if so"],
  ]
  for weak in fewest..=most {
    // Once every pattern is forbidden, so are all those with more weak bolts.
    if not style.has_all_rows and weak < most and rows[weak].forbidden == rows[weak].patterns {
      var rest = rows[weak]
      for row in rows[weak + 1..] { rest = rest.merged(row) }
      lines.push(breakdown_line("{weak}-{most}", rest, style))
      break
    }

    lines.push(breakdown_line("{weak}", rows[weak], style))
  }

  titled_table("By number of weak bolts", lines)
}

fn breakdown_line(label: Str, row: Row, style: Style) -> List<Text> {
  [
    label,
    style.count(row.patterns),
    style.count(row.forbidden),
    style.chance(row.chance),
    style.chance(row.risk_share),
    row.risk_if_so().map(value => style.chance(value)) else "-",
  ]
}

fn advice_section(ring: Ring, style: Style) -> Text {
  if threats.is_already_broken(ring) {
    return "The bolts found weak already break a rule, so no check would lower the risk.\n"
      + "Once a weak bolt has been replaced, list it as sound.\n"
  }

  ranked = ranking.rank(ring)
  if ranked.is_empty() { return "No single check would lower the risk.\n" }
  best = ranked.first_items(style.max_ranked)
  title = "Next bolt to check (the best {best.size} of {ranked.size})"
  ranked_table = prospect_table(title, "Rank", best, style)

  max_planned = style.max_planned else return ranked_table
  planned = ranking.plan(ring, max_planned)
  ranked_table
    + "\n"
    + prospect_table("Plan (each step takes the earlier bolts to be sound)", "Step", planned, style)
}

fn prospect_table(title: Str, first_heading: Str, prospects: [Prospect], style: Style) -> Text {
  var lines: List<List<Text>> = [
    [first_heading, "Bolt", "Risk if sound or replaced", "Risk if left weak"],
  ]
  for index, prospect in prospects {
    lines.push([
      "{index + 1}",
      "{prospect.at + 1}",
      style.chance(prospect.if_sound),
      style.chance(prospect.if_weak),
    ])
  }

  titled_table(title, lines)
}

fn titled_table(title: Str, lines: [List<Text>]) -> Text {
  "{title}:\n{unicode.format_table(lines, List.filled(lines[0].size, unicode.Align.right))}"
}

fn Style.chance(self, value: Chance) -> Text {
  if @is_exact { figures.fraction(value) } else { figures.percent(value) }
}

fn Style.count(self, value: Nat) -> Text {
  if @is_exact { value.decimal() } else { figures.count(value) }
}
