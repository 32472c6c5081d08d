// The links that have been made between dots. A dot is a distinct position, named by its index.

part proofs/links

import ./crossings { Crossings }
import ./geometry { Point }
import ./limits { Limits }
import ./segments { Segment }

pub type Neighbors = zero | one(Int) | two(Int, Int)

pub fn Neighbors.has(self, dot: Int) -> Bool {
  match self {
    :zero => false
    :one(only) => only == dot
    :two(first, second) => first == dot or second == dot
  }
}

pub fn Neighbors.any(self, test: fn(Int) -> Bool) -> Bool {
  match self {
    :zero => false
    :one(only) => test(only)
    :two(first, second) => test(first) or test(second)
  }
}

fn Neighbors.and_also(self, dot: Int) -> Neighbors {
  require self is not :two(_, _)

  if self is :one(first) { :two(first, dot) } else { :one(dot) }
}

// Why a junction isn't linked to a rival. That link was either proposed and refused, or is one that
// a swap of two links' ends would make. A swap's conflict is always `branch`.
pub type Conflict =
  | branch      // The point already has two links.
  | sharp_turn  // The curve would turn too far there.
  | crossing    // The link would cross or touch another.

pub data Pair { low: Int, high: Int }

pub fn Pair.new(a: Int, b: Int) -> Pair { Pair { low: min(a, b), high: max(a, b) } }

fn Pair.segment(self, dots: [Point]) -> Segment { Segment(dots[@low], dots[@high]) }

pub type Links {
  pub readonly dots: List<Point>,
  pub readonly limits: Limits,
  pub readonly neighbors: List<Neighbors>,
  crossings: Crossings,
}
  claim @neighbors.size == @dots.size and geometry.are_finite(@dots)

  // A link is known at both of its ends, and is within the gap limit.
  claim every dot in 0..@dots.size {
    every other: Int {
      if @neighbors[dot].has(other) {
        0 <= other < @dots.size
          and other != dot
          and @neighbors[other].has(dot)
          and @limits.allows_link(@dots[dot], @dots[other])
      }
    }
  }

  // The turn between a dot's two links is within the turn limit.
  claim every dot in 0..@dots.size {
    if @neighbors[dot] is :two(a, b) {
      0 <= a < @dots.size
        and 0 <= b < @dots.size
        and @limits.allows_corner(@dots[a], @dots[dot], @dots[b])
    }
  }

  // `crossings` has each link under its earlier dot.
  claim @crossings.dot_count() == @dots.size
  claim every pair: Pair {
    if @has(pair) { @crossings.knows(pair.low, pair.segment(@dots)) }
  }

  // No two links cross.
  claim every first: Pair {
    every second: Pair {
      if @has(first) and @has(second) and first != second {
        first.segment(@dots).is_clear_of(second.segment(@dots))
      }
    }
  }

pub spec fn Links.has(self, pair: Pair) -> Bool {
  0 <= pair.low < pair.high < @dots.size
    and @neighbors.size == @dots.size
    and @neighbors[pair.low].has(pair.high)
}

pub fn Links.new(take dots: List<Point>, limits: Limits) -> Links {
  proved require geometry.are_finite(dots)

  neighbors = List.filled(dots.size, Neighbors.zero)
  crossings = Crossings(dots)
  Links { dots, limits, neighbors, crossings }
}

pub fn Links.length(self, pair: Pair) -> F64 {
  geometry.distance(@dots[pair.low], @dots[pair.high])
}

pub fn Links.bearing(self, from: Int, to: Int) -> F64 { geometry.bearing(@dots[from], @dots[to]) }

pub fn Links.turn(self, from: Int, at: Int, to: Int) -> F64 {
  geometry.turn(@dots[from], @dots[at], @dots[to])
}

pub fn Links.has_room(self, dot: Int) -> Bool { @neighbors[dot] is not :two(_, _) }

// Says why `dot` can't take a link to `other`, going only by the links that `dot` has.
pub fn Links.conflict_at(self, dot: Int, other: Int) -> Conflict? {
  match @neighbors[dot] {
    :zero => none
    :one(only) => if @limits.allows_turn(@turn(only, dot, other)) { none } else { :sharp_turn }
    :two(_, _) => :branch
  }
}

spec fn Links.can_take(self, dot: Int, other: Int) -> Bool {
  if not (0 <= dot < @dots.size and 0 <= other < @dots.size) { return false }
  match @neighbors[dot] {
    :zero => true
    :one(only) =>
      0 <= only < @dots.size and @limits.allows_corner(@dots[only], @dots[dot], @dots[other])
    :two(_, _) => false
  }
}

pub fn Links.fits_both_ends(self, a: Int, b: Int) -> Bool {
  claim if result { @can_take(a, b) and @can_take(b, a) }

  @conflict_at(a, b) is none and @conflict_at(b, a) is none
}

fn Links.is_blocked(self, proposed: Pair) -> Bool {
  proved require 0 <= proposed.low < proposed.high < @dots.size

  claim every made: Pair {
    if not result and @has(made) { proposed.segment(@dots).is_clear_of(made.segment(@dots)) }
  }

  segment = proposed.segment(@dots)
  @crossings.any_near(segment, low => @has_link_across(low, segment))
}

// Whether the segment crosses a link from `low` to a later dot.
fn Links.has_link_across(self, low: Int, segment: Segment) -> Bool {
  claim every made: Pair {
    if not result and @has(made) and made.low == low { segment.is_clear_of(made.segment(@dots)) }
  }

  @neighbors[low].any(high => low < high and segment.crosses(Pair { low, high }.segment(@dots)))
}

// Makes a link, unless it conflicts with one that's been made. Returns whether it did.
pub fn Links.try_add(edit self, pair: Pair) -> Bool {
  require 0 <= pair.low < pair.high < @dots.size, not @neighbors[pair.low].has(pair.high)
  require @length(pair) <= @limits.max_gap

  if not @fits_both_ends(pair.low, pair.high) or @is_blocked(pair) { return false }
  @crossings.note(pair.low, pair.segment(@dots))
  @neighbors[pair.low] = @neighbors[pair.low].and_also(pair.high)
  @neighbors[pair.high] = @neighbors[pair.high].and_also(pair.low)
  true
}
