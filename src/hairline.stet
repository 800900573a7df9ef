// Finds gaps in the outline that are so narrow that they may come from rounded coordinates.

part of mesh

// A gap is a hairline if its width is under this fraction of its length.
const hairline_ratio = 0.001

// The space between a border and another that faces it. `start` and `end` are distances along the
// first border, and the widths are square to it.
data Gap { start: F64, end: F64, start_width: F64, end_width: F64 }

fn Gap.width_at(self, distance: F64) -> F64 {
  @start_width + (@end_width - @start_width) * ((distance - @start) / (@end - @start))
}

// Returns the part of the gap that's between two distances, if there's any.
fn Gap.between(self, from: F64, to: F64) -> Gap? {
  (start, end) = (max(from, @start), min(to, @end))
  if start >= end { return none }
  Gap { start, end, start_width: @width_at(start), end_width: @width_at(end) }
}

fn Gap.middle(self) -> F64 { (@start + @end) / 2.0 }

// It has to be too narrow by more than `margin`.
fn Gap.is_hairline(self, margin: F64) -> Bool {
  max(@start_width, @end_width) + margin < hairline_ratio * (@end - @start)
}

// Returns none unless the two are abreast for some length, each with its outside toward the other.
// This doesn't look at what may lie between them.
fn Border.gap_to(self, other: Border) -> Gap? {
  (near, far) = (other.line.to - @line.from, other.line.from - @line.from)
  whole = Gap {
    start: near.dot(@direction),
    end: far.dot(@direction),
    start_width: near.cross(@direction),
    end_width: far.cross(@direction),
  }

  gap = try whole.between(0.0, @length)
  if gap.start_width + gap.end_width > 0.0 { gap } else { none }
}

// Returns two sides that make a hairline gap and aren't both named, with the lower first.
fn find_hairline(borders: [Border], named: Set<Edge>, margin: F64) -> (Edge, Edge)? {
  is_named = borders.map(border => named.has(border.edge()))
  for at, border in borders {
    reach = border.max_x() + border.widest_hairline()
    for later in at + 1..borders.size {
      other = borders[later]
      if other.min_x() > reach { break }
      if is_named[at] and is_named[later] { continue }
      if border.is_clear_of(other, 2.0 * border.widest_hairline()) { continue }
      if border.has_hairline(other, borders, margin)
          or other.has_hairline(border, borders, margin) {
        (one, another) = (border.edge(), other.edge())
        return if one.ends() < another.ends() { (one, another) } else { (another, one) }
      }
    }
  }

  none
}

fn Border.widest_hairline(self) -> F64 { hairline_ratio * @length }

// Sides don't face each other where some of the plate lies between them. So each stretch of their
// gap that's clear is judged by itself.
fn Border.has_hairline(self, other: Border, borders: [Border], margin: F64) -> Bool {
  gap = @gap_to(other) else return false
  if not gap.is_hairline(margin) { return false }

  var blocked = List<Gap>()
  for third in borders {
    if third.ends == other.ends { continue }
    part = @gap_to(third)?.between(gap.start, gap.end) else continue
    if part.width_at(part.middle()) < gap.width_at(part.middle()) { blocked.push(part) }
  }

  var clear_from = gap.start
  for part in blocked.sorted_by(part => part.start) {
    if gap.between(clear_from, part.start) is some(clear) and clear.is_hairline(margin) {
      return true
    }

    clear_from = max(clear_from, part.end)
  }

  gap.between(clear_from, gap.end) is some(clear) and clear.is_hairline(margin)
}
