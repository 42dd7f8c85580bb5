// A program whose own claims rest on the package's, so that its release has to prove those again.
// relying.sh releases it from outside the package.

import apportion { Adjustment, Amount, Figure, Line, Pick, Portion, Run }

fn price(lines: [Line], adjustments: [Adjustment]) -> (Portion, Map<Text, Amount>) {
  claim never panics
  claim terminates
  claim if fails problem { apportion.has_fault(lines, adjustments, problem) }
  claim if succeeds { apportion.makes_sense(lines, adjustments) }
  claim if succeeds { apportion.holds_lines(result.0.lines, lines) }
  claim if succeeds {
    every at, adjustment in adjustments {
      outcome = apportion.outcome_of(result.0.lines, result.1, adjustments[..at], adjustment.id)
      apportion.is_accounted_for(adjustment, lines, outcome)
        and apportion.stays_on_its_lines(adjustment, lines, outcome)
    }
  }

  claim if succeeds { apportion.has_sound_bases(adjustments) }
  claim if succeeds {
    every at, adjustment in adjustments {
      outcome = apportion.outcome_of(result.0.lines, result.1, adjustments[..at], adjustment.id)
      apportion.keeps_to_its_base(adjustment, outcome)
    }
  }

  claim if succeeds {
    every _, held in result.0.lines { apportion.pays_spared_charges(held, adjustments) }
  }

  claim if succeeds {
    every at, line in lines {
      every figure: Figure {
        result.0.lines.value_at(at).shares_equally(figure, line.quantity)
      }
    }
  }

  claim if succeeds {
    every adjustment in adjustments { apportion.harms_no_unit(adjustment, result.0.lines) }
  }

  claim if succeeds {
    every _, held in result.0.lines {
      every run in held.runs { apportion.has_history(run, adjustments) }
    }
  }

  claim if succeeds {
    every _, held in result.0.lines { apportion.records_order(held, adjustments) }
  }

  apportion.spread(lines, adjustments)
}

fn take_back(edit order: Portion, picks: [Pick]) -> Portion {
  claim never panics
  claim terminates
  claim if fails { identical(order, old order) }
  claim if succeeds {
    result.quantity() + order.quantity() == (old order).quantity()
  }

  claim if succeeds { result.value() + order.value() == (old order).value() }
  claim if succeeds { result.net() + order.net() == (old order).net() }
  claim if succeeds {
    every id: Text {
      result.share_of(id) + order.share_of(id) == (old order).share_of(id)
    }
  }

  claim if succeeds {
    every line: Text {
      every unit: Run {
        result.count_like(line, unit) + order.count_like(line, unit)
          == (old order).count_like(line, unit)
      }
    }
  }

  claim if succeeds {
    every line, units in result.lines {
      (old order).lines.get(line) is some(whole) and units.is_fair_part_of(whole)
    }
  }

  claim if succeeds {
    every line, units in result.lines {
      (old order).lines.get(line) is some(whole) and units.keeps_order_of(whole)
    }
  }

  order.split_off(picks)
}

fn give_back(edit order: Portion, ids: [Text]) -> (Int, Map<Text, Amount>) {
  claim terminates
  claim if fails { identical(order, old order) }
  claim fails == any id in ids { (old order).total(:share(id)) == 0 }
  claim if succeeds { result.0 == (old order).net() - order.net() }
  claim if succeeds {
    result.0 + result.1.values().sum() == (old order).added_by(Set.of(ids))
  }

  claim if succeeds {
    every id: Text {
      (result.1.get(id) else 0)
        == if ids.has(id) { 0 } else { order.total(:share(id)) - (old order).total(:share(id)) }
    }
  }

  claim if succeeds {
    every at in 0..order.lines.size {
      order.lines.value_at(at).is_cancelled((old order).lines.value_at(at), Set.of(ids))
    }
  }

  order.cancel(ids)
}

fn main() {
  lines = [Line { id: "mug", quantity: 3, value: :per_unit(1000) }]
  var (order, _) =
    price(lines, [Adjustment { id: "coupon", kind: :reduction, amount: :fixed(1000) }])
  Console.print("refund {take_back(edit order, [Pick { line: "mug", quantity: 1 }]).net()}")
  Console.print("refund {give_back(edit order, ["coupon"]).0}")
}
