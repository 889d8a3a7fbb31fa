// The text that the commands print.
import ./catalog { Catalog }
import ./damage { Damage, Numbering }
import ./ecc { Finding }
import ./lookup { Status }
import ./pages
import ./plan { Stage }

pub fn stage_line(stage: Stage) -> Text {
  match stage {
    :flat => "state:      flat\n"
    :frontier(done) =>
      "state:      unfinished, with {done.with_noun("stretch", "stretches")} converted\n"
    :paged => "state:      paged\n"
  }
}

pub fn status_lines(status: Status) -> Text {
  state = match status.stage {
    :flat if status.has_job_file => "state:      unfinished, with no stretch converted\n"
    :paged if status.has_job_file => "state:      unfinished, with every stretch converted\n"
    else => stage_line(status.stage)
  }

  if status.catalog is some(catalog) { state + summary(catalog) } else { state }
}

pub fn summary(catalog: Catalog) -> Text {
  flat_size = catalog.plan.geometry.flat_size
  var shrinking = 0, growing = 0
  for stretch in 0..catalog.plan.stretch_count() {
    change = catalog.plan.pages_of(stretch) * pages.size - catalog.plan.flat_size_of(stretch)
    shrinking += Int(change < 0)
    growing += Int(change > 0)
  }

  paged_size = catalog.plan.geometry.file_size(:settled)
  malformed = catalog.stretches.sum(stretch => stretch.malformed)
  """
    records:    {catalog.record_count()} ({malformed} malformed)
    stretches:  {catalog.plan.stretch_count()} ({shrinking} shrink, {growing} grow)
    flat size:  {flat_size}
    paged size: {paged_size} ({signed(paged_size - flat_size)})
    peak space: {catalog.peak_space()} ({signed(catalog.peak_space() - flat_size)})

    """
}

// A table with a row for each stretch, and tabs between its columns.
pub fn stretch_table(catalog: Catalog) -> Text {
  var rows = "stretch\tflat\tpaged\tchange\tmalformed\n"
  for stretch, measured in catalog.stretches {
    (flat, paged) = (catalog.plan.flat_size_of(stretch), measured.pages * pages.size)
    rows.add("{stretch + 1}\t{flat}\t{paged}\t{signed(paged - flat)}\t{measured.malformed}\n")
  }

  rows
}

pub fn damage_line(damage: Damage, numbering: Numbering) -> Text {
  last = min(damage.end * numbering.stretch_records, numbering.record_count)
  records = "records {damage.first * numbering.stretch_records + 1} to {last}"
  if damage.end > damage.first + 1 {
    return "stretches {damage.first + 1} to {damage.end}, {records}: one has changed\n"
  }

  reason = if damage.page is some(page) { "page {page} is damaged" } else { "it has changed" }
  "stretch {damage.end}, {records}: {reason}\n"
}

pub fn repair_line(finding: Finding) -> Text {
  "page {finding.page} {if finding.rebuilt is none { "lost" } else { "repaired" }}\n"
}

fn signed(change: Int) -> Text {
  if change < 0 { "{change}" } else { "+{change}" }
}
