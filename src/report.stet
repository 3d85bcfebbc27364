// The text that the command prints.
import ./figures
import ./ring { Ring }
import ./risk

pub fn write(ring: Ring) -> Text { [ring_section(ring), risk_section(ring)].join("\n") }

// Says how the file was understood, so that a slip in it gets noticed.
fn ring_section(ring: Ring) -> Text {
  weak = ring.bolts.count(bolt => bolt is :found_weak)
  sound = ring.bolts.count(bolt => bolt is :found_sound)
  size = ring.bolts.size.with_noun("bolt", "bolts")
  var text = "A ring of {size}, with {weak} found weak and {sound} found sound\n"
  for rule in ring.rules {
    text.add("Forbidden: {rule.weak} or more weak among any {rule.width} in a row\n")
  }

  text
}

fn risk_section(ring: Ring) -> Text {
  overall = risk.overall(ring)
  "Chance of a forbidden cluster: {figures.percent(overall)}\n"
    + "Exactly: {figures.fraction(overall)}\n"
}
