// A paper's link from raw marks to the common scale: straight lines between its anchor points.
import ./units { Mark, Raw, divide_rounded, nearest }

pub data Anchor { raw: Raw, scaled: Mark }

// The first anchor is at a raw mark of 0, and the last is at the paper's full marks.
pub type Curve { pub readonly anchors: List<Anchor> }
  where anchors.size >= 2 and anchors[0].raw == 0
  claim every i in 0..@anchors.size {
    every j in i + 1..@anchors.size {
      @anchors[i].raw < @anchors[j].raw and @anchors[i].scaled <= @anchors[j].scaled
    }
  }

// Why a paper's anchors don't make a curve. A case holds the raw mark of the anchor at fault.
pub type Flaw = too_few | no_zero | repeated(Raw) | falls(Raw)

pub fn Curve.new(take anchors: List<Anchor>) -> Curve {
  require every at in 1..anchors.size { anchors[at - 1].raw <= anchors[at].raw }
  claim if succeeds { result.anchors == old anchors }

  if anchors.size < 2 { fail Flaw.too_few }
  if anchors[0].raw != 0 { fail Flaw.no_zero }
  for at in 1..anchors.size {
    // Comparing neighbours is enough to put every pair in order.
    invariant every i in 0..at {
      every j in i + 1..at {
        anchors[i].raw < anchors[j].raw and anchors[i].scaled <= anchors[j].scaled
      }
    }

    if anchors[at].raw == anchors[at - 1].raw { fail Flaw.repeated(anchors[at].raw) }
    if anchors[at].scaled < anchors[at - 1].scaled { fail Flaw.falls(anchors[at].raw) }
  }

  Curve { anchors }
}

pub fn Curve.full_marks(self) -> Raw { @anchors[@anchors.size - 1].raw }

// Returns the position of the anchor that ends the line which a raw mark is on.
pub fn Curve.line_end(self, raw: Raw) -> Size {
  require raw <= @full_marks()
  claim 1 <= result < @anchors.size
  claim @anchors[result - 1].raw <= raw <= @anchors[result].raw
  claim result == 1 or @anchors[result - 1].raw < raw

  var end: Size = 1
  while @anchors[end].raw < raw { end += 1 }

  end
}

// The straight line between two anchors, to the nearest hundredth.
spec fn on_line(low: Anchor, high: Anchor, raw: Raw) -> Int {
  require low.raw < high.raw

  low.scaled + nearest((high.scaled - low.scaled) * (raw - low.raw), high.raw - low.raw)
}

fn interpolate(low: Anchor, high: Anchor, raw: Raw) -> Mark {
  require low.raw <= raw <= high.raw, low.raw < high.raw, low.scaled <= high.scaled
  claim low.scaled <= result <= high.scaled
  claim result == on_line(low, high, raw)

  low.scaled + divide_rounded((high.scaled - low.scaled) * Int(raw - low.raw), high.raw - low.raw)
}

pub fn Curve.scale(self, raw: Raw) -> Mark {
  require raw <= @full_marks()
  claim every anchor in @anchors {
    if anchor.raw == raw { result == anchor.scaled }
  }

  claim every at in 1..@anchors.size {
    if @anchors[at - 1].raw < raw <= @anchors[at].raw {
      result == on_line(@anchors[at - 1], @anchors[at], raw)
    }
  }

  claim never panics
  claim terminates

  end = @line_end(raw)
  interpolate(@anchors[end - 1], @anchors[end], raw)
}

pub proof fn higher_raw_never_scales_lower(curve: Curve, lower: Raw, higher: Raw) {
  require lower <= higher <= curve.full_marks()
  claim curve.scale(lower) <= curve.scale(higher)
}
