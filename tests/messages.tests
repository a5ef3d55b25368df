import tomb_octree {
  BadMargin, CrateError, GridError, JoinError, LoadError, NoSuchLevel, OutsideGrid, Point,
}
import ./plain { cube }

test "a failure says what went wrong, with its numbers" {
  expect "{GridError.too_many_cells}"
    == "the scan is more than 2097152 cells across, so use larger cells"

  outside = OutsideGrid { index: 4, point: Point(1, -2, 3) }
  expect "{outside}" == "point 4, at (1, -2, 3), is outside the grid"

  too_coarse = NoSuchLevel { level: 9, coarsest: 3 }
  expect "{too_coarse}" == "there's no level 9, as this scan has 0 to 3"
  negative = BadMargin { margin: -1 }
  expect "{negative}" == "a margin has to be from 0 to 1099511627776, and not -1"
  expect "{LoadError.unknown_version(2)}" == "this scan is in version 2 of the format, and not 1"
  expect "{CrateError.out_of_range}"
    == "a crate's corner and edges can't have a number beyond ±1048576"
  expect "{CrateError.bad_measurement}"
    == "a crate's length, width and height have to be from 1 to 1000000"
}

test "a refused grid, file or crate says why" {
  expect "{GridError.bad_cell_size}" == "a cell's size has to be from 1 to 1099511627776"
  expect "{GridError.inside_out}" == "the scan's lowest corner is above its highest"
  expect "{GridError.out_of_range}"
    == "the grid would reach past the largest coordinate, 1099511627776"
  expect "{LoadError.not_a_scan}" == "this isn't a saved scan"
  expect "{LoadError.damaged}" == "this scan is damaged or incomplete"
  expect "{CrateError.no_volume}" == "the crate's edges lie in one plane, so it has no volume"
  expect "{CrateError.upright_heading}" == "a crate's heading can't be straight up or down"
}

test "a refused join says which cell couldn't be kept, and why" {
  expect "{JoinError.outside_grid(cube(80, -5, 0, 5))}"
    == "the second scan's cell of size 5 at (80, -5, 0) reaches outside the first scan's grid"

  expect "{JoinError.across_cells(cube(20, 40, 0, 20))}"
    == "the second scan's cell of size 20 at (20, 40, 0) lies across several of the first scan's "
      + "cells, and there's no telling which of them held its points"
}
