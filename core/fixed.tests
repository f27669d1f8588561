import ./refusals { CutOff }
import ./shapes { Grid }

// 0 1 2
// 3 4 5
// 6 7 8
fn refusal(fixed: Fixed, doors: Doors = Doors {}) -> Refusal? {
  layout = Grid.square(3, 3).layout catch _ { panic("3 by 3 is a layout") }
  fixed.check(layout, doors) catch reason { return reason }
  none
}

expect refusal(Fixed {}) is none

test "a wall or a passage may be given twice, and either way round" {
  expect refusal(Fixed { walls: [(1, 0), (0, 1)], passages: [(4, 5), (5, 4), (4, 5)] }) is none
}

test "every unknown cell is named" {
  fixed = Fixed { walls: [(8, 9), (0, 4)], passages: [(9, -1)] }
  expect refusal(fixed) == :unknown_cells([-1, 9])
}

test "every pair that doesn't touch is named" {
  fixed = Fixed { walls: [(3, 2), (0, 1)], passages: [(4, 4), (0, 4), (2, 3)] }
  expect refusal(fixed) == :not_touching([(0, 4), (2, 3), (4, 4)])
  expect refusal(fixed)?.cells() == [0, 2, 3, 4]
}

test "a border can't be both a wall and a passage" {
  fixed = Fixed { walls: [(1, 0), (4, 5)], passages: [(0, 1), (1, 2)] }
  expect refusal(fixed) == :wall_and_passage([(0, 1)])
}

test "a loop is named without the passages that only lead to it" {
  fixed = Fixed { passages: [(0, 1), (1, 4), (4, 5), (5, 8), (8, 7), (7, 4), (6, 7)] }
  expect refusal(fixed) == :passage_loop([7, 4, 5, 8])
  expect refusal(fixed)?.cells() == [4, 5, 7, 8]
}

test "cells that are walled in are named, with just the walls that do it" {
  fixed = Fixed { walls: [(0, 1), (3, 0), (4, 5), (8, 7), (5, 8)] }
  expect refusal(fixed)
    == :cut_off(CutOff { cells: [0, 8], walls: [(0, 1), (0, 3), (5, 8), (7, 8)] })
}

test "a layout that's in two parts is refused" {
  expect Fixed {}.check(Layout.new(4, [(0, 3), (1, 2)])) fails :cut_off(CutOff {
    cells: [1, 2],
    walls: [],
  })
}

test "unknown doors are named together with the other unknown cells" {
  doors = Doors { entrances: [0, 9], exits: [-1] }
  expect refusal(Fixed { walls: [(8, 12)] }, doors) == :unknown_cells([-1, 9, 12])
  expect refusal(Fixed {}, Doors { entrances: [], exits: [9, 0, 9] }) == :unknown_cells([9])
}

test "an empty list of doors is refused, but only if nothing else is" {
  doors = Doors { entrances: [0], exits: [] }
  expect refusal(Fixed {}, doors) == :no_exit and refusal(Fixed {}, doors)?.cells() == []
  expect refusal(Fixed {}, Doors { entrances: [], exits: [] }) == :no_entrance
  expect refusal(Fixed { walls: [(0, 1), (0, 3)] }, doors)
    == :cut_off(CutOff { cells: [0], walls: [(0, 1), (0, 3)] })
}

expect refusal(Fixed {}, Doors { entrances: [8, 0, 8], exits: [0] }) is none
