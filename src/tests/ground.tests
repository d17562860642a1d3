// Adds a section along with its graves and its past burials.
import /src/grave { BurialType }
import ./client { add_graves, add_section, bury, months_ago, set_use_order }

pub data Ground { id: Int, free: List<Int> }

// Every grave is made just for `kind`, and `free` of them are left. `took` has each year's first
// burials, the latest year first. The latest were `months_back` months ago, and the others whole
// years before them. Ground that `is_old` also has a burial in 1950, so five years are observed.
pub fn add_ground(
  name: Str,
  free: Int,
  took: [Int] = [],
  kind: BurialType = :coffin,
  faith: Str? = none,
  use_order: Int? = none,
  months_back: Int = 6,
  is_old: Bool = false,
) -> Ground {
  id = add_section(name, faith)
  if use_order is some(number) { expect set_use_order(id, "{number}").status() == 200 }

  (depth, ashes_spaces) = if kind == :coffin { (2, 0) } else { (0, 2) }
  in_1950 = if is_old { 1 } else { 0 }
  var left = add_graves(id, free + took.sum() + in_1950, depth, ashes_spaces)
  for year, count in took {
    open_graves(edit left, count, kind, months_ago(months_back + 12 * year))
  }

  open_graves(edit left, in_1950, kind, "1950-06-01")
  Ground { id, free: left }
}

pub fn add_growing_garden() {
  _ = add_ground("Garden", free: 400, took: [60, 50, 40, 30, 20], kind: :ashes)
}

// Makes the first burial in each of the next few graves, and takes those off the list.
pub fn open_graves(edit free: List<Int>, count: Int, kind: BurialType, on: Str) {
  for _ in 0..count { expect bury(free.remove(0), kind, on).status() == 201 }
}
