// Checks the pages that jumps make and keep, on books whose blocks are one line each.

import midpage { Estimate }
import ../helpers { at, back, forward, jump, one_line, open_at, shown, unused }

test "after a jump to the chapter's end, the pages that were read are as they were" {
  var pager = open_at([100], at(0))
  expect List.filled_by(3, _ => forward(edit pager).blocks) == [(10, 19), (20, 29), (30, 39)]
  expect jump(edit pager, at(0, 95)).blocks == (95, 99)
  pager.go_to(at(0, 35), unused)
  expect shown(pager).blocks == (30, 39)
  expect pager.previous(unused) and shown(pager).blocks == (20, 29)
}

test "turning back into remembered pages shares the leftover space, and makes the count exact" {
  var pager = open_at([100], at(0))
  forward(edit pager, 4)
  expect jump(edit pager, at(0, 74)).blocks == (74, 83)
  expect List.filled_by(2, _ => forward(edit pager).blocks) == [(84, 93), (94, 99)]
  expect List.filled_by(6, _ => back(edit pager).blocks)
    == [(84, 93), (74, 83), (66, 73), (58, 65), (50, 57), (40, 49)]
  expect pager.estimate() == Estimate { page_number: 5, page_count: 11, is_exact: true }
}

test "turning forward into remembered pages shares the leftover space too" {
  var pager = open_at([100], at(0, 74))
  jump(edit pager, at(0))
  expect List.filled_by(8, _ => forward(edit pager).blocks)
    == [(10, 19), (20, 29), (30, 39), (40, 49), (50, 57), (58, 65), (66, 73), (74, 83)]
}

test "a jump to just after remembered pages goes on from their end" {
  var pager = open_at([100], at(0))
  expect jump(edit pager, at(0, 25)).blocks == (20, 29)
}

test "a jump to just before remembered pages goes back from their start" {
  var pager = open_at([100], at(0, 74))
  expect jump(edit pager, at(0, 59)).blocks == (54, 63)
  expect List.filled_by(2, _ => forward(edit pager).blocks) == [(64, 73), (74, 83)]
}

test "turning back into a chapter, far from its pages, gives a full last page and keeps them" {
  var pager = open_at([100, 5], at(0, 33))
  expect shown(pager).blocks == (33, 42)
  jump(edit pager, at(1))
  expect back(edit pager).blocks == (90, 99)
  expect jump(edit pager, at(0, 35)).blocks == (33, 42)
}

test "turning back into a chapter, near its pages, goes on from their end" {
  var pager = open_at([100, 5], at(0, 79))
  expect shown(pager).blocks == (79, 88)
  jump(edit pager, at(1))
  expect List.filled_by(3, _ => back(edit pager).blocks) == [(99, 99), (89, 98), (79, 88)]
}

test "a jump goes on from an edge just when the text between them fits on two pages" {
  (opened, block, page) =
    each((74, 55, (54, 63)), (74, 53, (53, 59)), (30, 59, (50, 59)), (30, 61, (61, 70)))
  var pager = open_at([100], at(0, opened))
  expect jump(edit pager, at(0, block)).blocks == page
}

test "at a chapter's very end, the anchor's own line counts toward those two pages" {
  (offset, page, is_certain) = each((9, (20, 20), true), (10, (14, 20), false))
  pager = open_at([21], at(0, 20, offset))
  expect shown(pager).blocks == page and pager.footer().is_certain == is_certain
}

test "between two near edges, a jump goes on from the earlier, and a turn from its own page" {
  var pager = open_at([100], at(0, 73))
  expect jump(edit pager, at(0, 50)).blocks == (50, 57)
  var jumper = copy pager

  // Fifteen lines are left, and the page that's cut first gets eight.
  jumper.go_to(at(0, 72, offset: each(0, 10)), one_line)
  expect shown(jumper).blocks == (66, 72)
  jump(edit pager, at(0, 73))
  expect List.filled_by(2, _ => back(edit pager).blocks) == [(65, 72), (58, 64)]
}

type Block = Int where 0 <= it < 200

test "with lines of one height, only a chapter's last page is under two thirds full" (
  first: Block,
  jumps: List<Block>,
) {
  var pager = open_at([200], at(0, first))
  for block in jumps { jump(edit pager, at(0, block)) }
  while pager.previous(one_line) {}
  while not pager.page().ends_chapter {
    expect pager.page().height >= 7
    pager.next(one_line)
  }
}
