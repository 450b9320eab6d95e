// Finds the cells that no typed voltage reaches. Any one value would satisfy all their averages, so
// they have none.
import ./groups { leaders_of, never_splits }
import ./sheet { Sheet }

// Whether the marked cells are all blank or metal, and touch only each other and insulators.
pub spec fn is_sealed_off(marks: [Bool], sheet: Sheet) -> Bool {
  marks.size == sheet.cells.size and every cell in 0..marks.size {
    if marks[cell] {
      sheet.cells[cell] is :blank | :metal and every other in 0..marks.size {
        if sheet.shape.touch(cell, other) { marks[other] or sheet.cells[other] is :insulator }
      }
    }
  }
}

// Whether the marked cells are sealed off, and include all that are.
pub spec fn marks_all_sealed_off(marks: [Bool], sheet: Sheet) -> Bool {
  is_sealed_off(marks, sheet) and every region: List<Bool> {
    if is_sealed_off(region, sheet) {
      every cell in 0..marks.size {
        if region[cell] { marks[cell] }
      }
    }
  }
}

pub fn undetermined_cells(sheet: Sheet) -> List<Bool> {
  claim marks_all_sealed_off(result, sheet)

  leaders = leaders_of(sheet, :region)
  is_fed = fed_leaders(sheet, leaders)
  marks = List.filled_by(
    leaders.size,
    cell => sheet.cells[cell] is not :insulator and not is_fed[leaders[cell]],
  )

  // Labeling a sealed region 1 and the rest 0 splits no group, so none of its groups is fed.
  prove every region: List<Bool> {
    if is_sealed_off(region, sheet) {
      every cell in 0..marks.size {
        if region[cell] { marks[cell] }
      }
    }
  } by {
    spec labels: List<Size> = region.map(is_in => if is_in { 1 } else { 0 })
    prove never_splits(labels, sheet, :region)
  }

  marks
}

// Marks the leader of each group that has a typed voltage in it.
fn fed_leaders(sheet: Sheet, leaders: [Size]) -> List<Bool> {
  proved require leaders.size == sheet.cells.size
    and every leader in leaders { leader < leaders.size }
  claim result.size == leaders.size
  claim every leader in 0..leaders.size {
    result[leader]
      == any cell in 0..leaders.size { leaders[cell] == leader and sheet.cells[cell] is :typed(_) }
  }

  var is_fed = List.filled(leaders.size, false)
  for cell, content in sheet.cells {
    if content is :typed(_) { is_fed[leaders[cell]] = true }
  }

  is_fed
}
