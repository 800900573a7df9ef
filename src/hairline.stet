// Finds gaps in the outline that are so narrow that they may come from rounded coordinates.

part of mesh

// A gap is a hairline if its width is under this fraction of its length.
const hairline_ratio = 0.001

// The space between a border and another that faces it. `start` and `end` are distances along the
// first border, and the widths are square to it.
data Gap { start: F64, end: F64, start_width: F64, end_width: F64 }

fn Gap.width_at(self, distance: F64) -> F64 {
  @start_width + (@end_width - @start_width) * ((distance - @start) / (@end - @start))
}

// Returns the part of the gap that's between two distances, if there's any.
fn Gap.between(self, from: F64, to: F64) -> Gap? {
  (start, end) = (max(from, @start), min(to, @end))
  if start >= end { return none }
  Gap { start, end, start_width: @width_at(start), end_width: @width_at(end) }
}

fn Gap.middle(self) -> F64 { (@start + @end) / 2.0 }

// It has to be too narrow by more than `margin`.
fn Gap.is_hairline(self, margin: F64) -> Bool {
  max(@start_width, @end_width) + margin < hairline_ratio * (@end - @start)
}

// Returns none unless the two are abreast for some length, each with its outside toward the other.
// This doesn't look at what may lie between them.
fn Border.gap_to(self, other: Border) -> Gap? {
  (near, far) = (other.line.to - @line.from, other.line.from - @line.from)
  whole = Gap {
    start: near.dot(@direction),
    end: far.dot(@direction),
    start_width: near.cross(@direction),
    end_width: far.cross(@direction),
  }

  gap = try whole.between(0.0, @length)
  if gap.start_width + gap.end_width > 0.0 { gap } else { none }
}

// Returns two sides that make a hairline gap and aren't both named, with the lower first.
fn find_hairline(borders: [Border], named: Set<Edge>, margin: F64) -> (Edge, Edge)? {
  search_pairs(borders, borders.map(border => named.has(border.edge())), (border, other) => {
    if border.hairlines_to(other, borders, margin).is_empty() { return none }
    (one, another) = (border.edge(), other.edge())
    if one.ends() < another.ends() { (one, another) } else { (another, one) }
  })
}

// A straight stretch of a drawing's outline, with the plate on its left. Each part of it that no
// line names is given by two distances from its start.
pub data Stretch { ends: [Int; 2], unnamed: List<(F64, F64)> }

// Returns a place where a face of a hairline gap has no name. The names may stop short of the gap's
// ends by `snap_distance`.
pub fn find_unnamed_face(
  points: [Point],
  stretches: [Stretch],
  margin: F64,
  snap_distance: F64,
) -> Point? {
  turned = points.map(point => point.rotate(odd_turn))
  borders = List
    .filled_by(stretches.size, at => Border(turned, stretches[at].ends, at))
    .sorted_by(border => border.min_x())
  is_named = borders.map(border => stretches[border.owner].unnamed.is_empty())
  search_pairs(borders, is_named, (border, other) => {
    for gap in border.hairlines_to(other, borders, margin) {
      spare = min(snap_distance, (gap.end - gap.start) / 4.0)
      (start, end) = (gap.start + spare, gap.end - spare)
      across = [end, start].map(distance => {
        place = border.line.from
          + border.direction.scale(distance)
          - border.direction.perpendicular().scale(gap.width_at(distance))
        (place - other.line.from).dot(other.direction)
      })

      place = stretches[border.owner].unnamed_place(points, start, end)
        else stretches[other.owner].unnamed_place(points, across[0], across[1])
      if place is not none { return place }
    }

    none
  })
}

fn Stretch.unnamed_place(self, points: [Point], start: F64, end: F64) -> Point? {
  (from, to) = try @unnamed.first_where(((from, to)) => from < end and start < to)
  line = Line { from: points[@ends[0]], to: points[@ends[1]] }
  line.at((max(from, start) + min(to, end)) / 2.0 / line.length())
}

// Returns the first thing that `find` does, for two borders that are near enough to make a hairline
// gap and aren't both named. It's given each pair both ways round.
fn search_pairs<T: Plain>(
  borders: [Border],
  is_named: [Bool],
  find: fn(Border, Border) -> T?,
) -> T? {
  for at, border in borders {
    reach = border.max_x() + border.widest_hairline()
    for later in at + 1..borders.size {
      other = borders[later]
      if other.min_x() > reach { break }
      if is_named[at] and is_named[later] { continue }
      if border.is_clear_of(other, 2.0 * border.widest_hairline()) { continue }
      if (find(border, other) else find(other, border)) is some(found) { return found }
    }
  }

  none
}

fn Border.widest_hairline(self) -> F64 { hairline_ratio * @length }

// Sides don't face each other where some of the plate lies between them. So each stretch of their
// gap that's clear is judged by itself.
fn Border.hairlines_to(self, other: Border, borders: [Border], margin: F64) -> List<Gap> {
  gap = @gap_to(other) else return []
  if not gap.is_hairline(margin) { return [] }

  var blocked = List<Gap>()
  for third in borders {
    if third.ends == other.ends { continue }
    part = @gap_to(third)?.between(gap.start, gap.end) else continue
    if part.width_at(part.middle()) < gap.width_at(part.middle()) { blocked.push(part) }
  }

  var clear = List<Gap>(), clear_from = gap.start
  for part in blocked.sorted_by(part => part.start) {
    if gap.between(clear_from, part.start) is some(stretch) { clear.push(stretch) }
    clear_from = max(clear_from, part.end)
  }

  if gap.between(clear_from, gap.end) is some(stretch) { clear.push(stretch) }
  clear.filter(stretch => stretch.is_hairline(margin))
}
