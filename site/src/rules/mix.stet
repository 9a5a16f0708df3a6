// Which motifs the designer has chosen, and how much of each.
import json { Json }
import ./face { Motif }

pub const most_weight = 10

pub type Weight = Int where 0 <= it <= most_weight

// The weights are in the order of Motif.all.
pub data Mix { weights: [Weight; 6] = [10, 2, 1, 1, 0, 0] }
Mix is Json

pub fn Mix.weight(self, motif: Motif) -> Weight { @weights[Int(motif)] }

pub fn Mix.with_weight(self, motif: Motif, weight: Weight) -> Mix {
  var next = self
  next.weights[Int(motif)] = weight
  next
}

pub fn Mix.is_empty(self) -> Bool { @weights.all(weight => weight == 0) }

// The other motifs join opposite sides, so somewhere they'd carry water across a letter's edge.
pub fn Mix.can_follow_edges(self) -> Bool {
  @weight(:arcs) > 0 or @weight(:backwater) > 0 or @weight(:springs) > 0
}

// Twin arcs stand in if the word couldn't be drawn without them.
pub spec fn Mix.allows(self, motif: Motif) -> Bool {
  @weight(motif) > 0 or (not @can_follow_edges() and motif == :arcs)
}

// Each motif, as many times as its weight.
pub fn Mix.deck(self) -> List<Motif> {
  claim every motif in result { @allows(motif) }

  if @is_empty() { return [:arcs] }
  Motif.all.flat_map(motif => List.filled(@weight(motif), motif))
}
