// Raw values, and sets of them. A field can have 2^64 values, so a set is kept as its spans.

// The raw values of all fields, from the lowest signed one to the highest unsigned one.
pub const lowest_raw: i128 = -0x8000_0000_0000_0000
pub const highest_raw: i128 = 0xffff_ffff_ffff_ffff

pub type Raw = i128 where lowest_raw <= it <= highest_raw

// Both ends are included.
pub data Span { first: Raw, last: Raw } where first <= last

pub const every_raw = Span { first: lowest_raw, last: highest_raw }

pub fn Span.has(self, raw: Raw) -> Bool { @first <= raw <= @last }

pub fn Span.covers(self, other: Span) -> Bool {
  claim result == every raw: Raw { @has(raw) or not other.has(raw) }

  @first <= other.first and other.last <= @last
}

pub fn Span.overlap(self, other: Span) -> Span? {
  claim every raw: Raw {
    (result is some(common) and common.has(raw)) == (@has(raw) and other.has(raw))
  }

  (first, last) = (max(@first, other.first), min(@last, other.last))
  if first <= last { Span { first, last } } else { none }
}

pub Span is Shown {
  fn text(self) -> Text {
    if @first == @last { "{@first}" } else { "{@first}..{@last}" }
  }
}

// Whether the parts follow one another with no gap, and together make up the whole.
pub spec fn tiles(parts: [Span], whole: Span) -> Bool {
  parts.size > 0
    and parts[0].first == whole.first
    and parts[parts.size - 1].last == whole.last
    and (every part in parts { whole.first <= part.first and part.last <= whole.last })
    and every i in 1..parts.size { parts[i].first == parts[i - 1].last + 1 }
}

pub type RawSet { pub readonly spans: List<Span> }
  claim every j in 0..@spans.size {
    every i in 0..j { @spans[i].last < @spans[j].first }
  }

pub RawSet is Shown {
  fn text(self) -> Text { @spans.map(span => span.text()).join(", ") }
}

pub spec fn RawSet.holds(self, raw: Raw) -> Bool {
  any span in @spans { span.has(raw) }
}

pub fn RawSet.empty() -> RawSet {
  claim every raw: Raw { not result.holds(raw) }

  RawSet { spans: [] }
}

pub fn RawSet.of(span: Span) -> RawSet {
  claim every raw: Raw { result.holds(raw) == span.has(raw) }

  RawSet { spans: [span] }
}

pub fn RawSet.lowest(self) -> Raw? {
  claim if result is some(raw) {
    @holds(raw)
  } else {
    every raw: Raw { not @holds(raw) }
  }

  @spans.first()?.first
}

pub fn RawSet.is_empty(self) -> Bool {
  claim result == every raw: Raw { not @holds(raw) }

  @lowest() is none
}

// Adds a span that's above all of the set's values.
pub fn RawSet.push(edit self, span: Span) {
  require @spans.is_empty() or @spans[@spans.size - 1].last < span.first
  claim every raw: Raw { @holds(raw) == ((old self).holds(raw) or span.has(raw)) }

  if @spans.last() is some(top) and top.last + 1 == span.first {
    @spans[@spans.size - 1] = Span { first: top.first, last: span.last }
  } else {
    @spans.push(span)
  }
}

// Adds a set whose values are all above this one's.
pub fn RawSet.append(edit self, higher: RawSet) {
  claim every raw: Raw { @holds(raw) == ((old self).holds(raw) or higher.holds(raw)) }

  for span in higher.spans { @push(span) }
}

// Consecutive values that are all in a set, or all outside it.
pub data Run { last: Raw, is_inside: Bool }

// Returns the run that starts at `first`.
pub fn RawSet.run_from(self, first: Raw) -> Run {
  claim first <= result.last
  claim every raw: Raw {
    if first <= raw <= result.last { @holds(raw) == result.is_inside }
  }

  at = @spans.partition_point(span => span.last < first)
  next = @spans.get(at) else return Run { last: highest_raw, is_inside: false }
  if next.first <= first { return Run { last: next.last, is_inside: true } }
  Run { last: next.first - 1, is_inside: false }
}

type Operation = union | intersection | difference

fn Operation.keeps(self, is_in_left: Bool, is_in_right: Bool) -> Bool {
  match self {
    :union => is_in_left or is_in_right
    :intersection => is_in_left and is_in_right
    :difference => is_in_left and not is_in_right
  }
}

fn combine(left: RawSet, right: RawSet, operation: Operation) -> RawSet {
  claim every raw: Raw {
    result.holds(raw) == operation.keeps(left.holds(raw), right.holds(raw))
  }

  var combined = RawSet.empty(), first: Raw = lowest_raw
  loop {
    invariant every raw: Raw {
      combined.holds(raw) == (raw < first and operation.keeps(left.holds(raw), right.holds(raw)))
    }

    left_run = left.run_from(first)
    right_run = right.run_from(first)
    last = min(left_run.last, right_run.last)
    if operation.keeps(left_run.is_inside, right_run.is_inside) {
      combined.push(Span { first, last })
    }

    if last == highest_raw { return combined }
    first = last + 1
  }
}

pub fn RawSet.union(self, other: RawSet) -> RawSet {
  claim every raw: Raw { result.holds(raw) == (@holds(raw) or other.holds(raw)) }

  // Most fields have fewer than four limits, so one of the sets is often empty.
  if @is_empty() { return other }
  if other.is_empty() { return self }
  combine(self, other, :union)
}

// The spans may overlap, and come in any order.
pub fn RawSet.union_of(spans: [Span]) -> RawSet {
  claim every raw: Raw {
    result.holds(raw) == any span in spans { span.has(raw) }
  }

  match spans {
    [] => RawSet.empty()
    [span] => RawSet.of(span)
    else => RawSet.union_of(spans[..spans.size / 2]).union(RawSet.union_of(spans[spans.size / 2..]))
  }
}

// Returns whether the two have a value in common, without building the set of those.
pub fn RawSet.meets(self, other: RawSet) -> Bool {
  claim result or every raw: Raw { not (@holds(raw) and other.holds(raw)) }

  for span in @spans {
    run = other.run_from(span.first)
    if run.is_inside or run.last < span.last { return true }
  }

  false
}

pub fn RawSet.intersection(self, other: RawSet) -> RawSet {
  claim every raw: Raw { result.holds(raw) == (@holds(raw) and other.holds(raw)) }

  combine(self, other, :intersection)
}

// It goes by halves, since taking the sets in turn would copy a growing result for each of them.
pub fn RawSet.intersection_of(sets: [RawSet]) -> RawSet {
  claim every raw: Raw {
    result.holds(raw) == every set in sets { set.holds(raw) }
  }

  half = sets.size / 2
  match sets {
    [] => RawSet.of(every_raw)
    [set] => set
    else => RawSet.intersection_of(sets[..half]).intersection(RawSet.intersection_of(sets[half..]))
  }
}

pub fn RawSet.difference(self, other: RawSet) -> RawSet {
  claim every raw: Raw { result.holds(raw) == (@holds(raw) and not other.holds(raw)) }

  combine(self, other, :difference)
}
