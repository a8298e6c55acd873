// Finds the first cuts that keep a route clear of the obstacles.
import ./length { Length }
import ./stretch { Stretch }
import ./zone { Line, Zone }

// A *place* is a first cut from `shortest` to `longest`. The first elbow's center is `allowance`
// beyond it.
pub data Places {
  shortest: Length,
  longest: Length,
  allowance: Length,
  line: Line,
  zones: List<Zone>,
} where shortest <= longest and longest + allowance + line.advance <= line.room

pub spec fn Places.hits(self, zone: Zone, cut: Int) -> Bool { zone.is_hit(@line, cut + @allowance) }

pub spec fn Places.is_clear(self, cut: Int) -> Bool {
  @shortest <= cut <= @longest and every zone in @zones { not @hits(zone, cut) }
}

pub spec fn Places.has_clear(self) -> Bool {
  any cut in @shortest..=@longest { @is_clear(cut) }
}

// Of two clear places that are equally near to `aim`, the one toward A is the nearest.
pub spec fn Places.is_nearest_clear(self, cut: Int, aim: Int) -> Bool {
  @is_clear(cut) and every other in @shortest..=@longest {
    if @is_clear(other) {
      (cut - aim).abs() < (other - aim).abs()
        or ((cut - aim).abs() == (other - aim).abs() and cut <= other)
    }
  }
}

// The places that one zone rules out.
fn Places.blocked_by(self, zone: Zone) -> Stretch {
  claim every cut: Int {
    result.has(cut) == (@shortest <= cut <= @longest and @hits(zone, cut))
  }

  centers = zone.blocked(@line)
  Stretch {
    from: max(centers.from - @allowance, @shortest),
    to: min(centers.to - @allowance, @longest),
  }
}

// The first clear place from `start` toward B.
pub fn Places.clear_from(self, start: Int) -> Length? {
  claim if result is some(found) { found >= start and @is_clear(found) }
  claim every cut in @shortest..=@longest {
    if cut >= start and @is_clear(cut) { result is some(found) and found <= cut }
  }

  stretches = @zones.map(zone => @blocked_by(zone))
  var next = max(start, @shortest)
  while next <= @longest {
    // Every place that has been passed is blocked.
    invariant every cut in @shortest..next { cut < start or not @is_clear(cut) }

    stretch = stretches.first_where(it => it.has(next)) else return next
    next = stretch.to + 1
  }

  none
}

// The first clear place from `start` toward A.
pub fn Places.clear_back_from(self, start: Int) -> Length? {
  claim if result is some(found) { found <= start and @is_clear(found) }
  claim every cut in @shortest..=@longest {
    if cut <= start and @is_clear(cut) { result is some(found) and found >= cut }
  }

  stretches = @zones.map(zone => @blocked_by(zone))
  var next = min(start, @longest)
  while next >= @shortest {
    // Every place that has been passed is blocked.
    invariant every cut in @shortest..=@longest {
      if next < cut <= start { not @is_clear(cut) }
    }

    stretch = stretches.first_where(it => it.has(next)) else return next
    next = stretch.from - 1
  }

  none
}

pub fn Places.nearest_clear(self, aim: Length) -> Length? {
  claim (result is not none) == @has_clear()
  claim if result is some(found) { @is_nearest_clear(found, aim) }
  claim if @zones.is_empty() and @shortest <= aim <= @longest { result == aim }

  toward_a = @clear_back_from(aim) else return @clear_from(aim)
  toward_b = @clear_from(aim) else return toward_a
  if aim - toward_a <= toward_b - aim { toward_a } else { toward_b }
}

// The places that aren't clear, from A toward B. Stretches that meet are joined.
pub fn Places.blocked(self) -> List<Stretch> {
  var joined = List<Stretch>()
  for stretch in @zones.map(zone => @blocked_by(zone)).sorted_by(it => it.from) {
    if stretch.to < stretch.from { continue }
    if joined.last() is some(last) and stretch.from <= last.to + 1 {
      joined[joined.size - 1].to = max(last.to, stretch.to)
    } else {
      joined.push(stretch)
    }
  }

  joined
}

// What the route would hit at this place.
pub fn Places.hit_at(self, cut: Int) -> List<Zone> {
  claim if @shortest <= cut <= @longest { result == @zones.filter(zone => @hits(zone, cut)) }

  @zones.filter(zone => @blocked_by(zone).has(cut))
}

spec fn Places.rules_out_all(self, zone: Zone) -> Bool {
  opaque

  every cut in @shortest..=@longest { @hits(zone, cut) }
}

spec fn Places.rules_out_any(self, zone: Zone) -> Bool {
  opaque

  any cut in @shortest..=@longest { @hits(zone, cut) }
}

// The zones to name when there's no clear place.
pub spec fn Places.to_blame(self) -> [Zone] {
  alone = @zones.filter(zone => @rules_out_all(zone))
  if alone.size > 0 { alone } else { @zones.filter(zone => @rules_out_any(zone)) }
}

pub fn Places.blockers(self) -> List<Zone> {
  claim result == @to_blame()
  claim @has_clear() or result.size > 0

  var alone = List<Zone>(), together = List<Zone>()
  for at, zone in @zones {
    invariant alone == @zones[..at].filter(it => @rules_out_all(it))
    invariant together == @zones[..at].filter(it => @rules_out_any(it))

    stretch = @blocked_by(zone)
    prove @rules_out_all(zone) == (stretch.has(@shortest) and stretch.has(@longest))
    prove @rules_out_any(zone) == stretch.has(stretch.from)
    if stretch.has(@shortest) and stretch.has(@longest) { alone.push(zone) }
    if stretch.has(stretch.from) { together.push(zone) }
  }

  if alone.is_empty() { together } else { alone }
}
