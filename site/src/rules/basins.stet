// Keeps track of which mouths are connected. It's a union-find over their numbers.

// Each mouth drains to a lower one that it's connected to. The lowest, its outlet, drains to
// itself.
pub type Basins { pub readonly drains: List<Size> }
  claim every mouth in 0..@drains.size { @drains[mouth] <= mouth }

pub spec fn outlet_in(drains: [Size], mouth: Size) -> Size {
  claim result <= mouth and (result >= drains.size or drains[result] >= result)
  decreases mouth

  if mouth < drains.size and drains[mouth] < mouth {
    outlet_in(drains, drains[mouth])
  } else {
    mouth
  }
}

pub fn Basins.new(mouths: Size) -> Basins {
  claim result.drains.size == mouths
  claim every mouth: Size { outlet_in(result.drains, mouth) == mouth }

  Basins { drains: List.filled_by(mouths, mouth => Size(mouth)) }
}

pub fn Basins.outlet(self, mouth: Size) -> Size {
  claim result == outlet_in(@drains, mouth)
  claim result < @drains.size and @drains[result] == result

  var at = mouth
  while @drains[at] != at { at = @drains[at] }

  at
}

pub fn Basins.join(edit self, a: Size, b: Size) {
  spec high = max(outlet_in(old @drains, a), outlet_in(old @drains, b))
  spec low = min(outlet_in(old @drains, a), outlet_in(old @drains, b))
  claim @drains.size == old @drains.size
  claim every mouth: Size {
    before = outlet_in(old @drains, mouth)
    outlet_in(@drains, mouth) == (if before == high { low } else { before })
  } by {
    diverts_one_basin(old @drains, @drains, high, low, mouth)
  }

  (one, other) = (@outlet(a), @outlet(b))
  @drains[max(one, other)] = min(one, other)
}

proof fn diverts_one_basin(before: [Size], after: [Size], high: Int, low: Int, mouth: Size) {
  require 0 <= low <= high < before.size and before[high] == high and before[low] == low
  require after.size == before.size
  require every i in 0..before.size {
    after[i] == (if i == high { low } else { before[i] })
  }

  claim outlet_in(after, mouth)
    == (if outlet_in(before, mouth) == high { low } else { outlet_in(before, mouth) })
  decreases mouth

  if mouth < before.size and before[mouth] < mouth {
    diverts_one_basin(before, after, high, low, before[mouth])
  }
}
