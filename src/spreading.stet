// Shares out overlapping evidence among days. Each day has one slot, which the best evidence for it
// fills and nothing else then touches, so a day can't be counted twice.

// Energy in watt-hours, up to the most that one bill or reading can show.
pub type Wh = Int where 0 <= it <= 1_000_000_000_000

// The energy used on the days `start..end`, which are positions in a list of slots.
pub data Span { start: Size, end: Size, wh: Wh, is_measured: Bool } where start < end

// One day. `span` is the position of the evidence that it was taken from, or none in a gap.
pub data Slot { span: Size? = none, wh: Wh = 0 } where span is not none or wh == 0

// Gives each day to the first span that covers it, but to an estimate only if no measurement does.
pub fn resolve(spans: [Span], day_count: Size) -> List<Slot> {
  require spans.all(span => span.end <= day_count)
  claim result.size == day_count

  // A day is taken from evidence that covers it, and is a gap only if there's none.
  claim are_from_own_spans(result, spans)
  claim every span in spans {
    every at in span.start..span.end { result[at].span is not none }
  }

  // A day that was measured is never taken from an estimate.
  claim every span in spans {
    if span.is_measured {
      every at in span.start..span.end { is_measured(result[at], spans) }
    }
  }

  // A measurement keeps its total, whatever is placed after it.
  claim every position, span in spans {
    if span.is_measured { keeps_total(result[span.start..span.end], span.wh, position) }
  }

  var days = List.filled(day_count, Slot {})
  for position, span in spans {
    // Once a measurement is placed it has no open day, so nothing later can change its total.
    invariant days.size == day_count and are_settled(days, spans, position)
    invariant every day in days {
      if day.span is some(own) { own < position }
    }

    if not span.is_measured { continue }
    place(edit days[span.start..span.end], span, position)
  }

  for position, span in spans {
    // Every measurement is placed by now, so an estimate only gets days that none of them covers.
    invariant days.size == day_count and are_settled(days, spans, spans.size)

    if span.is_measured { continue }
    place(edit days[span.start..span.end], span, position)
  }

  days
}

spec fn are_from_own_spans(days: [Slot], spans: [Span]) -> Bool {
  every at, day in days {
    if day.span is some(own) { own < spans.size and spans[own].start <= at < spans[own].end }
  }
}

spec fn is_measured(day: Slot, spans: [Span]) -> Bool {
  day.span is some(own) and own < spans.size and spans[own].is_measured
}

// A span's days add up to exactly its total, unless better evidence has all of them, or by itself
// comes to more.
pub spec fn keeps_total(days: [Slot], wh: Int, position: Int) -> Bool {
  from_others = days.sum(day => if day.span == position { 0 } else { day.wh })
  days.all(day => day.span != position) or days.sum(day => day.wh) == max(wh, from_others)
}

// Each measurement among the first `count` spans has its total, and no open day that could add to
// it.
spec fn are_settled(days: [Slot], spans: [Span], count: Int) -> Bool {
  every position, span in spans {
    if position < count and span.is_measured { is_settled(days, span, position) }
  }
}

spec fn is_settled(days: [Slot], span: Span, position: Int) -> Bool {
  span.end <= days.size
    and (every at in span.start..span.end { days[at].span is not none })
    and keeps_total(days[span.start..span.end], span.wh, position)
}

// Fills those of a span's days that better evidence has left open.
fn place(edit days: [Slot], span: Span, position: Size) {
  claim every at, was in old days {
    if was.span is none { days[at].span == position } else { days[at] == was }
  }

  claim if span.is_measured and (old days).all(day => day.span != position) {
    keeps_total(days, span.wh, position)
  }

  open = days.count(day => day.span is none)
  if open == 0 { return }

  // An estimate loses the part that's displaced. Moving that to its other days would undo the
  // reading that displaced it.
  left = if span.is_measured {
    max(span.wh - days.sum(day => day.wh), 0)
  } else {
    span.wh * open / days.size
  }

  spread(edit days, left, position)
}

// Spreads energy evenly over the open days. The earliest get the watt-hours that don't divide.
fn spread(edit days: [Slot], wh: Wh, position: Size) {
  require days.any(day => day.span is none)
  claim days.sum(day => day.wh) == (old days).sum(day => day.wh) + wh
  claim every at, was in old days {
    if was.span is none { days[at].span == position } else { days[at] == was }
  }

  var open = days.count(day => day.span is none), left: Wh = wh
  for at in 0..days.size {
    invariant open == days[at..].count(day => day.span is none) and (open > 0 or left == 0)
    invariant days.sum(day => day.wh) + left == (old days).sum(day => day.wh) + wh

    if days[at].span is not none { continue }
    part = left.ceil_div(open)
    days[at] = Slot { span: position, wh: part }
    left -= part
    open -= 1
  }
}
