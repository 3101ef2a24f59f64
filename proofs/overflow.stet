// Why no page number can overflow.
//
// A number counts pages, stretches and spare numbers. Each page or stretch has a point of its own,
// so there are at most `max_points` of those. If there are also no more spare numbers than points,
// every number is at most twice `max_points`, which is far below the largest Int. The estimate
// gives a hole of the tail fewer spare numbers than its length. So it's enough that the stored
// holes have at most `tail_start`, one for each point before the tail.
//
// That fact can't keep itself true. Spare numbers are passed from hole to hole, so a short one may
// have nearly all of them, and then counting a long one afresh would add up to its length again. So
// each hole is charged its `ceiling`, which is its spare numbers or its length, whichever is more.
// Holes claims *the bound*: the ceilings add up to at most `tail_start`. Each change keeps that true:
//
// - Pages in the tail move `tail_start` on. The hole that they leave behind has neither more points
//   nor more spare numbers than it moved by.
// - Counting afresh gives a hole at most its length, which its ceiling already covers.
// - Taking spare numbers from a hole can't raise its ceiling.
// - Pages in a stored hole free its ceiling, and what's left of the hole is charged its length. The
//   spare numbers are then handed out again, which costs `ceiling_rise`. A turn hands them all to
//   one hole, for no more than was freed. A jump splits them, and `can_split` says when that costs
//   no more either.

part of holes

// The spare numbers that it has, or the most that counting it afresh could give it.
pub spec fn Hole.ceiling(self) -> Int { max(@spare, @end - @start) }

spec fn ceilings_of(holes: [Hole]) -> Int {
  claim spare_in(holes) <= result

  holes.sum(hole => hole.ceiling())
}

// How much the ceiling of the hole at this index would rise, if it got `count` more spare numbers.
spec fn Holes.ceiling_rise(self, at: Int, count: Int) -> Int {
  if @list.get(at) is some(hole) { max(hole.spare + count - hole.ceiling(), 0) } else { 0 }
}

// Whether the hole's ceiling covers both of the holes that pages from `start` up to `end` would
// leave, if those got `before` and `after` spare numbers.
//
// Each of the two is charged its length or its spare numbers, so there are four possible sums. The
// two lengths come to less than the hole's, and the two shares to no more than it had. That leaves
// one side's share with the other's length. A jump passes because it shares very nearly by length.
pub spec fn Hole.can_split(self, start: Int, end: Int, before: Int, after: Int) -> Bool {
  before + (@end - end) <= @ceiling() and (start - @start) + after <= @ceiling()
}

// Whether new pages from `start` up to `end`, which use up `parts` numbers, can follow this aim and
// keep the bound. A turn has to go on from a page, so that it leaves no hole on that side.
pub spec fn Holes.keeps_bound(self, aim: Aim, start: Int, end: Int, parts: Int) -> Bool {
  match aim {
    :forward => not @is_pageless(start - 1)
    :back => not @is_pageless(end)
    :near(before) => every hole in @list {
      if hole.start <= start and end <= hole.end {
        hole.can_split(start, end, before, after: hole.spare - parts - before)
      }
    }
  }
}
