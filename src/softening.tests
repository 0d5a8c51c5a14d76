import random
import ./helpers { only }
import ./instruments

// Any span that softening allows has center in it, and keeps every leg within the reserves.
fn random_span(edit rng: random.Rng) -> Span {
  var span = Span.between(Axes {}, Axes {})
  for _ in 0..40 {
    axis = Axis.all[rng.below(6)]
    reach = max_travel.along(axis) * (rng.float() * 2.0 - 1.0)
    wider = span.including(only(axis, reach))
    if wider.grid([0.0, 1.0]).all(is_within_reserves) { span = wider }
  }

  span
}

fn is_within_reserves(pose: Axes) -> Bool {
  instruments.leg_lengths(pose).all(length => 2.25 <= length <= 3.35)
}

// Every pose that has each axis at one of these shares of its range.
fn Span.grid(self, shares: [F64]) -> List<Axes> {
  List.filled_by(shares.size.pow(6), digits => Axes.from(axis => {
    share = shares[digits / shares.size.pow(Int(axis)) % shares.size]
    @low.along(axis) + (@high - @low).along(axis) * share
  }))
}

test "from anywhere in a span, the look ahead finds each leg's shortest and longest" (seed: Int) {
  set_time_limit(120s)
  var rng = random.new(seed)
  span = random_span(edit rng)
  measured = span.grid([0.0, 0.5, 1.0]).map(instruments.leg_lengths)
  leverages = span.grid([0.0, 1.0]).map(geometry.leverage)
  for leg in 0..leg_count {
    lengths = measured.map(legs => legs[leg])
    (least, most) = (lengths.min() else panic("no poses"), lengths.max() else panic("no poses"))
    for lever in leverages.map(levers => levers[leg]) {
      expect span.longest_leg(leg, lever).is_near(most, 1e-9)

      // The shortest can be between two of the poses that were measured.
      expect least - 0.015 < span.shortest_leg(leg, lever) < least + 1e-9
    }
  }
}
