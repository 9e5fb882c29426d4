// The times for which one lane is held.

pub data Span { starts: MonotonicTime, ends: MonotonicTime }

pub type Schedule { pub readonly spans: List<Span> = [] }
  // **The speed.** No two turns hold the lane at once.
  claim every span in @spans { span.starts <= span.ends }
  claim every j in 0..@spans.size {
    every i in 0..j { @spans[i].ends <= @spans[j].starts }
  }

pub fn Schedule.new() -> Schedule { Schedule {} }

// Whether `starts` is the first time from `now` on at which the lane is free for that long.
pub spec fn Schedule.is_first_gap(
  self,
  starts: MonotonicTime,
  length: Duration,
  now: MonotonicTime,
) -> Bool {
  now <= starts and @is_free(starts, length) and every sooner: MonotonicTime {
    if now <= sooner < starts { not @is_free(sooner, length) }
  }
}

spec fn Schedule.is_free(self, starts: MonotonicTime, length: Duration) -> Bool {
  every span in @spans { span.ends <= starts or starts + length <= span.starts }
}

// Holds the lane for that long, as soon as it's free.
pub fn Schedule.hold(edit self, length: Duration, now: MonotonicTime) -> Span {
  require length >= 0s

  claim (old self).is_first_gap(result.starts, length, now)
  claim result.ends == result.starts + length
  claim every span: Span {
    @spans.has(span) == (span == result or ((old @spans).has(span) and now < span.ends))
  }

  @spans.retain(span => now < span.ends)
  var starts = now, at = 0
  while at < @spans.size and @spans[at].starts < starts + length {
    invariant 0 <= at <= @spans.size and starts == if at == 0 { now } else { @spans[at - 1].ends }

    starts = @spans[at].ends
    at += 1
  }

  span = Span { starts, ends: starts + length }
  @spans.insert(at, span)
  span
}

pub fn Schedule.release(edit self, unused: Span) {
  claim every span: Span {
    @spans.has(span) == ((old @spans).has(span) and span != unused)
  }

  @spans.retain(span => span != unused)
}
