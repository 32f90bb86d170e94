// Every estimate of how much memory something takes, in bytes. They were measured on this
// toolchain's store, and test/restarts.stet fails if those of runs and postmortems are far out.
import ./units { Name, Site, max_site_size }

// ## Runs

const min_per_object = 22
const min_per_site = 14

// An instance remembers the names of its last 16 runs, so restarts alone can take this much.
pub const max_of_instance = 5_000

// The least that a run's rows give back, apart from the text of its sites.
pub fn min_of_run(objects: Size, sites: Size) -> Int {
  objects * min_per_object + sites * min_per_site
}

// ## Postmortems

// What a postmortem takes for each line and each name, beyond their text. A line's includes 70
// bytes for its site, since short sites that differ little are stored in less than their length.
const per_postmortem_line = 270
const per_name = 32

// With the longest site for its text, a line takes about 1,300 bytes.
const max_per_postmortem_line = (per_postmortem_line + max_site_size).round_up(100)

// A postmortem also has its instance's names, which take as much as this many of those lines.
const max_lines_for_names = max_of_instance.ceil_div(max_per_postmortem_line)

// The most that a run with so many sites can leave behind.
pub fn max_of_postmortem(sites: Size) -> Size {
  (sites + max_lines_for_names) * max_per_postmortem_line
}

// What a postmortem takes, counting only `text_bytes` of each line's site.
pub fn of_postmortem(lines: Size, text_bytes: Int, names: [Name]) -> Int {
  if lines == 0 { return 0 }
  lines * (per_postmortem_line + allocated(text_bytes)) + names.sum(name => name.size + per_name)
}

// The memory for a text is rounded up by as much as a quarter, so by an eighth on average.
fn allocated(text_bytes: Int) -> Int { text_bytes * 9 / 8 }

// ## Reports

// What a report's line and a site's summary take, beyond their text.
const per_report_line = 40
const per_summary = 200

pub fn of_report(lines: [Text]) -> Size { lines.sum(line => line.size + per_report_line) }

// A summary has its site, and is kept under a copy of it.
pub fn of_summary(site: Site) -> Size { 2 * site.size + per_summary }
