// A ring of bolts, and its spacing rules. Code knows a bolt by its position, which starts at 0. The
// number that people know it by is one more.
import big { Nat }
import ./chance { Chance }
import ./jobs

// Forbids `weak` or more weak bolts among any `width` neighbors.
pub data Rule { weak: Size, width: Size } where 1 <= weak <= width

pub type Bolt = uninspected(weakness: Chance) | found_weak | found_sound

pub data Ring {
  bolts: List<Bolt>,
  rules: List<Rule>,
  unreachable: Set<Int> = Set(),  // the positions that can't be inspected or replaced
  due: Set<Int> = Set(),  // the positions to check at the next visit, in the order first listed
  acceptable_risk: Chance? = none,
} where bolts.size > 0, rules.all(rule => rule.width <= bolts.size)

// The bolts have been moved around, so that the position `steps` is now the first, and the rules
// are the same. That's all that a risk depends on.
pub spec fn Ring.is_rotation_of(self, ring: Ring, steps: Int) -> Bool {
  0 <= steps <= ring.bolts.size
    and @rules == ring.rules
    and @bolts == ring.bolts[steps..] + ring.bolts[..steps]
}

// A rotation that also keeps all that work depends on: the same bolts are unreachable, and the same
// risk is acceptable. Any bolts may be due in either ring.
pub spec fn Ring.is_full_rotation_of(self, ring: Ring, steps: Int) -> Bool {
  size = ring.bolts.size
  @is_rotation_of(ring, steps)
    and @acceptable_risk == ring.acceptable_risk
    and every at in 0..size {
      @unreachable.has(at)
        == ring.unreachable.has(if at + steps < size { at + steps } else { at + steps - size })
    }
}

// A rule that's as wide as the ring only limits the total of weak bolts. Returns the highest total
// that every such rule allows.
pub fn Ring.allowed_total(self) -> Size {
  claim result <= @bolts.size
  claim every weak in 0..=@bolts.size {
    (weak > result) == any rule in @rules { rule.width == @bolts.size and weak >= rule.weak }
  }

  var most = @bolts.size
  for rule in @rules {
    if rule.width == @bolts.size { most = min(most, rule.weak - 1) }
  }

  most
}

// Returns true if the bolt is uninspected and reachable, as it has to be before it can be ranked,
// planned or given an inspection.
pub fn Ring.can_inspect(self, at: Int) -> Bool {
  claim result == jobs.can_inspect(self, at)

  @bolts[at] is :uninspected(_) and not @unreachable.has(at)
}

// A *job* replaces a reachable bolt that was found weak, or inspects a reachable one that hasn't
// been, and replaces it if it's weak. Either leaves its bolt sound.
pub fn Ring.after_every_job(self) -> Ring { @made_sound(bolt => bolt is not :found_sound) }

pub fn Ring.after_replacements(self) -> Ring { @made_sound(bolt => bolt is :found_weak) }

fn Ring.made_sound(self, is_chosen: fn(Bolt) -> Bool) -> Ring {
  bolts = List.filled_by(@bolts.size, at => {
    if is_chosen(@bolts[at]) and not @unreachable.has(at) { Bolt.found_sound } else { @bolts[at] }
  })

  Ring { ..self, bolts }
}

// Returns false if the bolt has been found to be otherwise.
pub fn Bolt.may_be(self, is_weak: Bool) -> Bool {
  if is_weak { self is not :found_sound } else { self is not :found_weak }
}

// Returns the chance that the bolt is weak.
pub fn Bolt.weakness(self) -> Chance {
  match self {
    :uninspected(weakness) => weakness
    :found_weak => Chance.known(true)
    :found_sound => Chance.known(false)
  }
}

// Like `weakness`, as if an uninspected bolt were as likely to be weak as sound.
pub fn Bolt.with_even_odds(self) -> Chance {
  if self is :uninspected(_) {
    Chance { yes: Nat.from_u64(1), no: Nat.from_u64(1) }
  } else {
    @weakness()
  }
}
