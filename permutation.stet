// A new order for a run of lines. The lines outside the run stay where they are.

import ./geometry { Axis, Position, Span }

// Both lists count from the start of the run.
pub type Permutation {
  pub readonly lines: Span,
  sources: List<Size>,  // For each place, the line that comes to it.
  targets: List<Size>,  // For each line, the place that it goes to.
}
  claim @sources.size == @lines.size() and @targets.size == @lines.size()
  claim are_inverse(@sources, @targets, 0)

// `sources` lists the run's lines in their new order, counting from its start.
pub fn Permutation.new(lines: Span, take sources: List<Size>) -> Permutation {
  proved require sources.size == lines.size() and has_each_index_once(sources)
  claim result.lines == lines
  claim every place in lines.start..lines.end {
    result.source(place) == lines.start + (old sources)[place - lines.start]
  }

  var targets: List<Size> = List.filled(sources.size, 0)
  for place, source in sources { targets[source] = place }

  proof pigeonhole_in_range(sources, source => source, 0, sources.size)

  Permutation { lines, sources, targets }
}

// Makes the lines before `middle` change places with the rest of the run.
pub fn Permutation.rotation(lines: Span, middle: Size) -> Permutation {
  require lines.has(middle)
  claim result.lines == lines
  claim every place in lines.start..lines.end {
    spec shifted = place + middle - lines.start
    result.source(place) == if shifted < lines.end { shifted } else { shifted - lines.size() }
  }

  first = middle - lines.start
  rest = lines.end - middle
  Permutation(lines, List.filled_by(lines.size(), i => if i < rest { i + first } else { i - rest }))
}

// The old number of the line that comes to a place.
pub fn Permutation.source(self, place: Int) -> Int {
  if @lines.has(place) { @lines.start + @sources[place - @lines.start] } else { place }
}

// The old numbers of the run's lines, in their new order.
pub fn Permutation.old_numbers(self) -> List<Size> {
  claim result.size == @lines.size()
    and every i, line in result { line == @source(@lines.start + i) }

  @sources.map(source => @lines.start + source)
}

// The new number of a line.
pub fn Permutation.target(self, line: Int) -> Int {
  if @lines.has(line) { @lines.start + @targets[line - @lines.start] } else { line }
}

// Which line of a span comes first in the new order. Only those in the run are looked at, so this
// takes no longer for a cell that reaches far beyond it.
pub fn Permutation.first_of(self, span: Span) -> Size {
  require @lines.has(span.start)
  claim span.has(result) and @lines.has(result)
  claim every line in span.start..span.end { @target(result) <= @target(line) }

  var first = span.start
  for line in span.start + 1..min(span.end, @lines.end) {
    if @target(line) < @target(first) { first = line }
  }

  first
}

// Reorders a list that has an item for each line. It only swaps them, so none is copied.
pub fn Permutation.apply<T>(self, edit items: List<T>) {
  require @lines.end <= items.size
  claim items.size == old items.size
  claim every place in 0..items.size { identical(items[place], (old items)[@source(place)]) }

  // These describe what's left to do. Each swap puts one item in its place, and displaces another.
  var sources = copy @sources, targets = copy @targets
  for place in 0..@lines.size() {
    invariant are_inverse(sources, targets, place)
    invariant every i in 0..items.size {
      spec is_waiting = @lines.start + place <= i < @lines.end
      spec now = if is_waiting { @lines.start + sources[i - @lines.start] } else { i }
      identical(items[now], (old items)[@source(i)])
    }

    source = sources[place]
    displaced = targets[place]
    items.swap(@lines.start + place, @lines.start + source)
    sources[displaced] = source
    targets[source] = displaced
  }
}

// Where a position was before its line was moved.
pub spec fn Permutation.origin(self, axis: Axis, p: Position) -> Position {
  p.with_line(axis, @source(p.line(axis)))
}

// Whether a span's lines are still next to each other in the new order.
pub spec fn Permutation.keeps_together(self, span: Span) -> Bool {
  every a: Int {
    every b: Int {
      every c: Int {
        if a < b < c and span.has(@source(a)) and span.has(@source(c)) { span.has(@source(b)) }
      }
    }
  }
}

// Whether a list has each of its own indexes once.
pub spec fn has_each_index_once(lines: [Size]) -> Bool {
  (every line in lines { line < lines.size }) and lines.all_distinct(line => line)
}

// Whether each of two lists undoes the other, from one index on.
spec fn are_inverse(a: [Size], b: [Size], from: Size) -> Bool {
  a.size == b.size
    and (every i in from..a.size { from <= a[i] < a.size and b[a[i]] == i })
    and every i in from..a.size { from <= b[i] < a.size and a[b[i]] == i }
}

// Each line goes to one place, and each place gets one line.
pub proof fn undoes_itself(permutation: Permutation, line: Int) {
  claim permutation.source(permutation.target(line)) == line
    and permutation.target(permutation.source(line)) == line
  claim permutation.lines.has(permutation.source(line)) == permutation.lines.has(line)
  claim permutation.lines.has(permutation.target(line)) == permutation.lines.has(line)
}
