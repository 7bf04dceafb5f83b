// Grants shared sectors to cranes, in turn.

// The air that two cranes can both reach. `first` is the one that's earlier in the plan.
pub data Sector { first: Size, second: Size }

pub data Request { crane: Size, sectors: List<Sector> }

pub type Airspace {
  pub readonly holders: Map<Sector, Size>,
  // The requests that haven't been granted yet, oldest first.
  pub readonly queue: List<Request>,
}

pub fn Airspace.new() -> Airspace { Airspace { holders: Map(), queue: [] } }

pub spec fn Airspace.is_open_to(self, crane: Size, sector: Sector) -> Bool {
  not @holders.has(sector)
    and every earlier in @requests_before(crane) { not earlier.sectors.has(sector) }
}

// Gives the crane all of the sectors, or else returns false and keeps its place in the queue until
// it asks again. A waiting crane takes nothing, so two can never be waiting for each other.
pub fn Airspace.reserve(edit self, crane: Size, sectors: [Sector]) -> Bool {
  // It gets all of them or none, and nothing else changes hands.
  claim every sector: Sector {
    @holders.get(sector)
      == if result and sectors.has(sector) { crane } else { (old @holders).get(sector) }
  }

  // No crane ever loses a sector to another.
  claim every sector, holder in old @holders { @holders.get(sector) == holder }

  // It's granted exactly when each sector is free, and nobody who asked earlier is waiting for it.
  claim result == every sector in sectors { (old self).is_open_to(crane, sector) }

  // The queue is joined at the back, and left only by the crane whose request is granted.
  claim @queue == match (old @queue).find_where(request => request.crane == crane) {
    some(at) => if result { (old @queue)[..at] + (old @queue)[at + 1..] } else { old @queue }
    none => if result { old @queue } else { old @queue + [Request { crane, sectors }] }
  }

  place = @queue.find_where(request => request.crane == crane)
  if sectors.any(sector => @holders.has(sector) or @crane_ahead(crane, sector) is not none) {
    if place is none { @queue.push(Request { crane, sectors }) }
    return false
  }

  if place is some(at) { _ = @queue.remove(at) }
  for sector in sectors { @holders[sector] = crane }
  true
}

// Frees the crane's sectors, apart from those that it still needs.
pub fn Airspace.release(edit self, crane: Size, needed: [Sector]) {
  claim every sector: Sector {
    spec holder = (old @holders).get(sector)
    @holders.get(sector) == if holder == crane and not needed.has(sector) { none } else { holder }
  }

  claim @queue == old @queue

  @holders.retain((sector, holder) => holder != crane or needed.has(sector))
}

pub fn Airspace.held_by(self, crane: Size) -> List<Sector> {
  claim every sector: Sector { result.has(sector) == (@holders.get(sector) == crane) }

  @holders.keys().filter(sector => @holders.get(sector) == crane)
}

// Returns a crane whose turn for the sector comes before this one's.
pub fn Airspace.crane_ahead(self, crane: Size, sector: Sector) -> Size? {
  @requests_before(crane).first_where(request => request.sectors.has(sector))?.crane
}

pub fn Airspace.requests_before(self, crane: Size) -> [Request] {
  claim result == @queue[..result.size] and result.all(request => request.crane != crane)
  claim result.size == @queue.size or @queue[result.size].crane == crane

  @queue[..@queue.find_where(request => request.crane == crane) else @queue.size]
}
