// Each bid's winning price, at every price weight.
import ./bid { Bid, Price }
import ./scoring { Scheme }
import ./sweep { at_price_weight, is_reachable, reachable }
import ./weights { Percent }
import ./winning_price { winning_price }

pub data Point { percent: Percent, winning_price: Price? }
pub data Curve { key position: Int, bid: Bid, points: List<Point> }

spec fn has_point(curves: [Curve], at: Int, percent: Percent) -> Bool {
  any curve in curves {
    curve.position == at and any point in curve.points { point.percent == percent }
  }
}

// A bid that no price could ever put first has no curve.
pub fn price_curves(scheme: Scheme, bids: [Bid]) -> List<Curve> {
  claim every curve in result {
    bids.get(curve.position) == curve.bid and every point in curve.points {
      point.winning_price
        == winning_price(at_price_weight(scheme, point.percent), bids, curve.position)
    }
  }

  claim every at in 0..bids.size {
    every percent: Percent {
      could_win = winning_price(at_price_weight(scheme, percent), bids, at) is not none
      if is_reachable(scheme, percent) and could_win { has_point(result, at, percent) }
    }
  }

  schemes = reachable(scheme)
  var curves = List<Curve>()
  for position, bid in bids {
    points = schemes.map(moved => Point {
      percent: moved.weights.percent(:price),
      winning_price: winning_price(moved, bids, position),
    })

    if points.any(it => it.winning_price is not none) {
      curves.push(Curve { position, bid, points })
    }
  }

  curves
}

pub const axis_steps = 4

// A round amount for each step of the axis, which leaves some room above the dearest bid.
pub fn axis_step(curves: [Curve]) -> Int {
  dearest = curves.map(it => Int(it.bid.price)).max() else 1_000_000
  var unit = 1
  loop {
    for multiple in [1, 2, 3, 4, 5] {
      if axis_steps * multiple * unit >= dearest * 3 / 2 { return multiple * unit }
    }

    unit *= 10
  }
}
