// The links that have been made between dots. A dot is a distinct position, named by its index.

import ./geometry { Point, Segment }
import ./limits { Limits }

pub type Neighbors = zero | one(Int) | two(Int, Int)

pub fn Neighbors.has(self, dot: Int) -> Bool {
  match self {
    :zero => false
    :one(only) => only == dot
    :two(first, second) => first == dot or second == dot
  }
}

pub fn Neighbors.any(self, test: fn(Int) -> Bool) -> Bool {
  match self {
    :zero => false
    :one(only) => test(only)
    :two(first, second) => test(first) or test(second)
  }
}

fn Neighbors.and_also(self, dot: Int) -> Neighbors {
  require self is not :two(_, _)

  if self is :one(first) { :two(first, dot) } else { :one(dot) }
}

// Why a link wasn't made at a dot.
pub type Conflict =
  | branch      // The dot already has two links.
  | sharp_turn  // The curve would turn too far there.
  | crossing    // The link would cross or touch another.

pub data Pair { low: Int, high: Int }

pub fn Pair.new(a: Int, b: Int) -> Pair { Pair { low: min(a, b), high: max(a, b) } }

pub type Links {
  pub readonly dots: List<Point>,
  pub readonly limits: Limits,
  pub readonly neighbors: List<Neighbors>,
}
  claim @neighbors.size == @dots.size

pub fn Links.new(take dots: List<Point>, limits: Limits) -> Links {
  neighbors = List.filled(dots.size, Neighbors.zero)
  Links { dots, limits, neighbors }
}

pub fn Links.length(self, pair: Pair) -> F64 {
  geometry.distance(@dots[pair.low], @dots[pair.high])
}

pub fn Links.segment(self, pair: Pair) -> Segment { Segment(@dots[pair.low], @dots[pair.high]) }

pub fn Links.turn(self, from: Int, at: Int, to: Int) -> F64 {
  geometry.turn(@dots[from], @dots[at], @dots[to])
}

pub fn Links.has_room(self, dot: Int) -> Bool { @neighbors[dot] is not :two(_, _) }

// Says why `dot` can't take a link to `other`, going only by the links that `dot` has.
pub fn Links.conflict_at(self, dot: Int, other: Int) -> Conflict? {
  match @neighbors[dot] {
    :zero => none
    :one(only) => if @limits.allows_turn(@turn(only, dot, other)) { none } else { :sharp_turn }
    :two(_, _) => :branch
  }
}

pub fn Links.fits_both_ends(self, a: Int, b: Int) -> Bool {
  @conflict_at(a, b) is none and @conflict_at(b, a) is none
}

// Makes a link. It's up to the caller to see that it crosses no other.
pub fn Links.add(edit self, pair: Pair) {
  require 0 <= pair.low < pair.high < @dots.size, not @neighbors[pair.low].has(pair.high)
  require @length(pair) <= @limits.max_gap, @fits_both_ends(pair.low, pair.high)

  @neighbors[pair.low] = @neighbors[pair.low].and_also(pair.high)
  @neighbors[pair.high] = @neighbors[pair.high].and_also(pair.low)
}
