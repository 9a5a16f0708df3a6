// What a tile bears: a motif, and a connector on each side that meets two smaller tiles.
import json { Json }
import ./tile { Port, Side, Tile }

pub table Motif | label: Str {
  arcs          | "Twin arcs"
  fork          | "Fork"
  tributary     | "Tributary"
  backwater     | "Backwater"
  narrows       | "Narrows"
  springs       | "Springs"
}

Motif is Json

// These never join opposite sides, so there's always a way for one to face along a letter's edge.
pub spec fn Motif.can_follow_edges(self) -> Bool { self is :arcs | :backwater | :springs }

// A connector leads the water to both of the smaller tiles, or tapers it to one and caps the other.
pub type Connector = both | first | second
Connector is Json

// A number of quarter turns, clockwise.
pub type Quarters = Int where 0 <= it < 4

// A side that needs no connector ignores its own, so any face fits any tile.
pub data Face { motif: Motif, turns: Quarters, connectors: [Connector; 4] }
Face is Json

// The motif goes clockwise. The connectors belong to the sides, so they stay.
pub fn Face.turned(self, quarters: Quarters) -> Face {
  Face { ..self, turns: (@turns + quarters) % 4 }
}

// A bend goes to the next side and a run to the opposite one. A pool is a dead end. Only connectors
// have the other two: a hairpin comes back to the same side, and a cap is a very short dead end.
pub type Course = bend | run | pool | hairpin | cap

// A dead end has the same port at both ends. A fork is two channels that share a port.
pub data Channel { course: Course, from: Port, to: Port }

table courses_of(motif: Motif) -> List<(Course, Int)> {
  :arcs      => [(:bend, 0), (:bend, 2)]
  :fork      => [(:bend, 1), (:bend, 2), (:pool, 0)]
  :tributary => [(:run, 0), (:bend, 1), (:pool, 3)]
  :backwater => [(:bend, 0), (:pool, 2), (:pool, 3)]
  :narrows   => [(:run, 0), (:pool, 1), (:pool, 3)]
  :springs   => [(:pool, 0), (:pool, 1), (:pool, 2), (:pool, 3)]
}

pub spec fn ends_at(channels: [Channel], port: Port) -> Bool {
  any channel in channels { channel.from == port or channel.to == port }
}

pub fn Face.channels(self, tile: Tile) -> List<Channel> {
  // Whatever the face, there's water at every port of the tile, and nowhere else on its border.
  claim every port: Port { ends_at(result, port) == tile.has_port(port) }
  claim if @motif.can_follow_edges() {
    every channel in result { @only_bends(channel) }
  }

  // The dealer adds up a cost for each channel, and relies on there being only a few.
  claim result.size <= 20
  claim never panics

  var channels = List<Channel>()
  courses = courses_of(@motif)
  for done, (course, start) in courses {
    invariant channels.size <= 4 * done
    invariant if @motif.can_follow_edges() {
      every channel in channels { @only_bends(channel) }
    }

    invariant every port: Port {
      ends_at(channels, port)
        == (@is_open(tile, port) and any i in 0..done { @leads_to(courses[i], port.side) })
    }

    side = (start + @turns) % 4
    near = @open_ports(tile, side)
    match course {
      :bend => channels.append(bends(near, @open_ports(tile, (side + 1) % 4)))
      :run => channels.append(runs(near, @open_ports(tile, (side + 2) % 4)))
      else => channels.push(dead_end(near))
    }
  }

  // Every motif leads to all four sides, so only the capped ports are still dry.
  prove every side: Side {
    any i in 0..courses.size { @leads_to(courses[i], side) }
  }

  for side in 0..4 {
    invariant every port: Port {
      ends_at(channels, port)
        == (@is_open(tile, port) or (tile.has_port(port) and port.side < side))
    }

    if @capped_port(tile, side) is some(port) {
      channels.push(Channel { course: :cap, from: port, to: port })
    }
  }

  channels
}

// The channel stays on one side, or bends around one of two opposite corners, which `turns` picks.
pub spec fn Face.only_bends(self, channel: Channel) -> Bool {
  (from, to) = (channel.from.side, channel.to.side)
  from == to or (to == (from + 1) % 4 and from % 2 == @turns % 2)
}

spec fn Face.leads_to(self, course: (Course, Int), side: Side) -> Bool {
  near = (course.1 + @turns) % 4
  side == near
    or (course.0 == :bend and side == (near + 1) % 4)
    or (course.0 == :run and side == (near + 2) % 4)
}

spec fn Face.is_open(self, tile: Tile, port: Port) -> Bool {
  tile.has_port(port) and port != @capped_port(tile, port.side)
}

fn Face.capped_port(self, tile: Tile, side: Side) -> Port? {
  if not tile.meets_smaller[side] { return none }
  match @connectors[side] {
    // A fork's stem always tapers, or its two arms would cross to reach both tiles.
    :both if not @is_stem(side) => none
    :both | :first => tile.ports(side)[1]
    :second => tile.ports(side)[0]
  }
}

fn Face.is_stem(self, side: Side) -> Bool {
  @motif is :fork | :tributary and side == (2 + @turns) % 4
}

fn Face.open_ports(self, tile: Tile, side: Side) -> List<Port> {
  claim every port: Port {
    result.has(port) == (port.side == side and @is_open(tile, port))
  }

  claim 1 <= result.size <= 2

  capped = @capped_port(tile, side)
  tile.ports(side).filter(port => port != capped)
}

// Ports go clockwise, so the first of one side pairs with the last of the next without crossing.
fn bends(near: [Port], far: [Port]) -> List<Channel> {
  proved require 1 <= near.size <= 2 and 1 <= far.size <= 2
  claim every port: Port { ends_at(result, port) == (near.has(port) or far.has(port)) }
  claim every channel in result { near.has(channel.from) and far.has(channel.to) }
  claim result.size <= 4

  outer = Channel { course: :bend, from: near[0], to: far[far.size - 1] }
  inner = Channel { course: :bend, from: near[near.size - 1], to: far[0] }
  if inner == outer { [outer] } else { [outer, inner] }
}

// Runs all pass through the middle of the tile, so each port is joined to each across from it.
fn runs(near: [Port], far: [Port]) -> List<Channel> {
  proved require 1 <= near.size <= 2 and 1 <= far.size <= 2
  claim every port: Port { ends_at(result, port) == (near.has(port) or far.has(port)) }
  claim result.size <= 4

  near.flat_map(from => far.map(to => Channel { course: :run, from, to }))
}

fn dead_end(ports: [Port]) -> Channel {
  if ports is [from, to] { return Channel { course: :hairpin, from, to } }
  Channel { course: :pool, from: ports[0], to: ports[0] }
}
