// The table of old and new numbers.
import json { Json }
import ./code { Code }

// An inserted section has no old number, and a repealed one has no new number.
pub data Row { old_number: Text?, new_number: Text?, heading: Text }

pub Row is Json {
  writes_null = true
  old_number as "old"
  new_number as "new"
}

// Returns a row for each old section, in the old order, and then one for each inserted section.
// `origins` has each new section's old position.
pub fn rows(before: Code, after: Code, origins: [Size?]) -> List<Row> {
  claim result.size == before.wordings.size + origins.count(origin => origin is none)
  claim every section in 0..before.wordings.size {
    is_row_for(section, before, after, origins, result[section])
  }

  var listed = List.filled_by(before.wordings.size, section => Row {
    old_number: before.outline.numbers[section],
    new_number: none,
    heading: before.wordings[section].heading,
  })

  for position, origin in origins {
    // Each old section's row is right for the new sections so far.
    invariant every section in 0..before.wordings.size {
      is_row_for(section, before, after, origins[..position], listed[section])
    }

    row = Row {
      old_number: origin.map(section => before.outline.numbers[section]),
      new_number: after.outline.numbers[position],
      heading: after.wordings[position].heading,
    }

    if origin is some(section) { listed[section] = row } else { listed.push(row) }
  }

  listed
}

// Whether the row has the old section's number, and that of the section that it became, if any.
spec fn is_row_for(section: Int, before: Code, after: Code, origins: [Size?], row: Row) -> Bool {
  row.old_number == before.outline.numbers.get(section)
    and if row.new_number is none {
      every origin in origins { not (origin is some(at) and at == section) }
    } else {
      any position, origin in origins {
        origin is some(at)
          and at == section
          and row.new_number == after.outline.numbers.get(position)
      }
    }
}
