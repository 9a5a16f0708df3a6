// Which motifs the designer has chosen, and how much of each.
import json { Json }
import ./face { Motif }

pub const most_weight = 10

pub type Weight = Int where 0 <= it <= most_weight

// The weights are in the order of Motif.all.
pub data Mix { weights: [Weight; 6] = [10, 2, 1, 1, 0, 0] }
Mix is Json

pub fn Mix.weight(self, motif: Motif) -> Weight { @weights[Int(motif)] }

pub fn Mix.with_weight(self, motif: Motif, weight: Weight) -> Mix {
  claim every other: Motif {
    result.weight(other) == (if other == motif { weight } else { @weight(other) })
  }

  var next = self
  next.weights[Int(motif)] = weight
  next
}

pub fn Mix.is_empty(self) -> Bool {
  claim result == every motif: Motif { @weight(motif) == 0 }

  @weights.all(weight => weight == 0)
}

// The other motifs join opposite sides, so somewhere they'd carry water across a letter's edge.
pub fn Mix.can_follow_edges(self) -> Bool {
  claim result == any motif: Motif { @weight(motif) > 0 and motif.can_follow_edges() }

  @weight(:arcs) > 0 or @weight(:backwater) > 0 or @weight(:springs) > 0
}

// Twin arcs stand in along a letter's edge if no chosen motif can follow it. They stand in
// elsewhere only if nothing is chosen.
pub spec fn Mix.allows(self, motif: Motif, is_on_edge: Bool) -> Bool {
  @weight(motif) > 0
    or (motif == :arcs and every other: Motif {
      @weight(other) == 0 or (is_on_edge and not other.can_follow_edges())
    })
}

// Each motif, as many times as its weight.
pub fn Mix.deck(self) -> List<Motif> {
  claim every motif: Motif { result.has(motif) == @allows(motif, false) }

  if @is_empty() { return [:arcs] }
  Motif.all.flat_map(motif => List.filled(@weight(motif), motif))
}
