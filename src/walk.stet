// A depth-first walk through numbered things that wait for each other. Its user looks at the
// current one, and either finishes it or steps to an unfinished one that it waits for.

pub type Walk {
  pub readonly is_finished: List<Bool>,
  // Each of these waits for the next, and the last is the current one.
  pub readonly path: List<Size>,
  is_seen: List<Bool>,
  // How many paths have been begun.
  begun: Size,
}
  claim @is_seen.size == @is_finished.size and @begun <= @is_finished.size
  claim every item in @path { item < @is_finished.size }
  claim every item in 0..@begun { @is_finished[item] or (@path.size > 0 and @path[0] == item) }

pub fn Walk.new(count: Size) -> Walk {
  Walk {
    is_finished: List.filled(count, false),
    path: [],
    is_seen: List.filled(count, false),
    begun: 0,
  }
}

// Returns the one to look at now, or none once all are finished.
pub fn Walk.current(edit self) -> Size? {
  claim if result is none { @is_finished.all(is_finished => is_finished) }

  if @path.is_empty() and @begun < @is_finished.size {
    @is_seen[@begun] = true
    @path.push(@begun)
    @begun += 1
  }

  @path.last()
}

// Records that the current one waits for nothing more.
pub fn Walk.finish_current(edit self) {
  current = @path.pop() else panic("there's a current one")
  @is_finished[current] = true
}

// Makes an unfinished one current. If it's already on the path, this returns the path from there
// on instead. Those wait for each other, so none of them can be finished.
pub fn Walk.step_to(edit self, other: Size) -> List<Size>? {
  if @is_seen[other] {
    start = @path.find(other) else panic("each stays on the path until it's finished")
    return copy @path[start..]
  }

  @is_seen[other] = true
  @path.push(other)
  none
}
