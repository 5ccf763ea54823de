// Proofs that join the stages up, from the meter's file to the two outputs. Nothing here runs.
import ./assignment { Scale }
import ./cgats { Document, Keyword, all_keywords, all_rows, have_own_lines }
import ./corrected
import ./grading { Tolerances }
import ./report { Audience }
import ./scans { Scan }
import ./strips { Strip }

// The report names a range of lines that has this one, and goes on to say `outcome`.
spec fn reports(told: [Text], line: Int, outcome: Str) -> Bool {
  any at in 1..told.size {
    told[at].starts_with(outcome) and any first: Int {
      any last: Int {
        first <= line <= last and report.names_lines(told[at - 1], first, last)
      }
    }
  }
}

// A notice says `outcome`, and names a range of lines that has this one.
spec fn notifies(notices: [Text], line: Int, outcome: Str) -> Bool {
  any notice in notices {
    notice.starts_with(outcome) and any first: Int {
      any last: Int {
        first <= line <= last and report.names_lines(notice, first, last)
      }
    }
  }
}

// No line of the meter's file changes, but for a row count, unless the report says that it was
// reversed or left out, or a notice beside one student's report does. A line may only gain the
// comment that a strip was found there. main.run proves that these are the outputs, and meets the
// `require`.
pub proof fn every_change_is_reported(
  document: Document,
  scales: [Scale],
  all: [Scan],
  allowed: Tolerances,
  audience: Audience,
) {
  require scans.are_from(all, document)
  claim if corrected.new_lines(document, all) returns written
      and report.all_lines(scales, all, allowed, audience) returns told
      and report.notices(all, audience) returns notices {
    every index, original in document.lines {
      written[index] == [original]
        or (written[index] is [note, kept]
          and note.starts_with("# swatch: found a strip")
          and kept == original)
        or corrected.is_stale_count(document, all, index + 1)
        or reports(told, index + 1, "    Reversed, ")
        or reports(told, index + 1, "    Left out, ")
        or (audience is :student(_)
          and (notifies(notices, index + 1, "swatch: reversed ")
            or notifies(notices, index + 1, "swatch: left out ")))
    }
  }
}

// What the reader and the review guarantee is what the writer needs.
pub proof fn scans_are_from_file(document: Document, found: [Strip], all: [Scan]) {
  require have_own_lines(all_rows(document.tables), all_keywords(document.tables))
  require every row in all_rows(document.tables) { row.is_read_from(document.lines) }
  require found.flat_map(strip => strip.rows()) == all_rows(document.tables)
  require every strip in found { strip.is_in(document) }
  require scans.labeled_patches(all) == found.flat_map(strip => strip.labeled_patches())
  claim all.flat_map(scan => scan.strip.rows()) == all_rows(document.tables)
  claim scans.are_from(all, document)

  parts = all.map(scan => scan.strip)
  flat_map_same(all, scan => scan.strip.labeled_patches(), parts, part => part.labeled_patches())
  flat_map_same(all, scan => scan.strip.rows(), parts, part => part.rows())
  labeled_patches_have_the_rows(found)
  labeled_patches_have_the_rows(parts)
  labeled_patches_have_the_tables(found, document)
  labeled_patches_have_the_tables(parts, document)
  strips_have_own_lines(parts, all_keywords(document.tables))

  prove every source in document.tables {
    every keyword in source.keywords { all_keywords(document.tables).has(keyword) }
  }
}

proof fn labeled_patches_have_the_rows(found: [Strip]) {
  claim found.flat_map(strip => strip.labeled_patches()).map(labeled => labeled.2.row)
    == found.flat_map(strip => strip.rows())

  if found.size > 0 { labeled_patches_have_the_rows(found[..found.size - 1]) }
}

proof fn labeled_patches_have_the_tables(found: [Strip], document: Document) {
  claim (every strip in found { strip.is_in(document) })
    == every labeled in found.flat_map(strip => strip.labeled_patches()) {
      document.tables.get(labeled.0) is some(source) and source.rows.has(labeled.2.row)
    }

  if found.size > 0 {
    labeled_patches_have_the_tables(found[..found.size - 1], document)
  }
}

proof fn strips_have_own_lines(found: [Strip], keywords: [Keyword]) {
  require have_own_lines(found.flat_map(strip => strip.rows()), keywords)
  claim every strip in found {
    every patch in strip.patches { found.flat_map(each => each.rows()).has(patch.row) }
  }

  claim every strip in found { strip.is_in_order() }
  claim every at, strip in found {
    every patch in strip.patches {
      every earlier in 0..at { not found[earlier].has_line(patch.row.line) }
    }
  }

  if found.size > 0 { strips_have_own_lines(found[..found.size - 1], keywords) }
}
