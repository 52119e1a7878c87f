// The table of old and new numbers.
import json { Json }
import ./code { Code }

// An inserted section has no old number, and a repealed one has no new number.
pub data Row { old_number: Text?, new_number: Text?, heading: Text }

pub Row is Json {
  writes_null = true
  old_number as "old"
  new_number as "new"
}

// Returns a row for each old section, in the old order, and then one for each inserted section.
// `origins` has each new section's old position.
pub fn rows(before: Code, after: Code, origins: [Size?]) -> List<Row> {
  var listed = List.filled_by(before.wordings.size, section => Row {
    old_number: before.outline.numbers[section],
    new_number: none,
    heading: before.wordings[section].heading,
  })

  for position, origin in origins {
    row = Row {
      old_number: origin.map(section => before.outline.numbers[section]),
      new_number: after.outline.numbers[position],
      heading: after.wordings[position].heading,
    }

    if origin is some(section) { listed[section] = row } else { listed.push(row) }
  }

  listed
}
