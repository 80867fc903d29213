// A yard as it's written down, whether it's one of the nine or a fresh one. Hanging out its washing
// makes the Yard that's played.
import ./geometry { Point }
import ./washing { Garment }
import ./yard { Line, Yard }

pub type Sky = morning | noon | afternoon | sunset | night

// `par` is the fewest thefts that win. Scores are saved under `id`, so change it with the layout.
pub data YardPlan {
  key id: Text,
  title: Text,
  note: Text,
  sky: Sky,
  par: Int,
  hand: Point,
  cloud: Point,
  string: Size,
  lines: List<(Line, List<Garment>)>,
}

pub fn YardPlan.yard(self) -> Yard {
  (stripes, knitting) = washing.hang_out(@lines.map(line => line.1))
  lines = @lines.map(line => line.0)
  Yard { hand: @hand, cloud: @cloud, string: @string, lines, stripes, knitting }
}
