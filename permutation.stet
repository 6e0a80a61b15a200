// A new order for a run of lines. The lines outside the run stay where they are.

// proved.stet asks for more. This line is the one that `stet add` sees.
must only panic explicitly

import ./geometry { Span }

// Both lists count from the start of the run.
pub type Permutation {
  pub readonly lines: Span,
  sources: List<Size>,  // For each place, the line that comes to it.
  targets: List<Size>,  // For each line, the place that it goes to.
}

// `sources` lists the run's lines in their new order, counting from its start.
pub fn Permutation.new(lines: Span, take sources: List<Size>) -> Permutation {
  var targets: List<Size> = List.filled(sources.size, 0)
  for place, source in sources { targets[source] = place }
  Permutation { lines, sources, targets }
}

// Makes the lines before `middle` change places with the rest of the run.
pub fn Permutation.rotation(lines: Span, middle: Size) -> Permutation {
  require lines.has(middle)

  first = middle - lines.start
  rest = lines.end - middle
  Permutation(lines, List.filled_by(lines.size(), i => if i < rest { i + first } else { i - rest }))
}

// The old number of the line that comes to a place.
pub fn Permutation.source(self, place: Int) -> Int {
  if @lines.has(place) { @lines.start + @sources[place - @lines.start] } else { place }
}

// The new number of a line.
pub fn Permutation.target(self, line: Int) -> Int {
  if @lines.has(line) { @lines.start + @targets[line - @lines.start] } else { line }
}

// Which line of a span comes first in the new order. Only those in the run are looked at, so this
// takes no longer for a cell that reaches far beyond it.
pub fn Permutation.first_of(self, span: Span) -> Size {
  require @lines.has(span.start)

  var first = span.start
  for line in span.start + 1..min(span.end, @lines.end) {
    if @target(line) < @target(first) { first = line }
  }

  first
}

// Reorders a list that has an item for each line. It only swaps them, so none is copied.
pub fn Permutation.apply<T>(self, edit items: List<T>) {
  // These describe what's left to do. Each swap puts one item in its place, and displaces another.
  var sources = copy @sources, targets = copy @targets
  for place in 0..@lines.size() {
    source = sources[place]
    displaced = targets[place]
    items.swap(@lines.start + place, @lines.start + source)
    sources[displaced] = source
    targets[source] = displaced
  }
}
