// Helpers for the tests that run main on a simulated machine.
import server/scenarios { main_host, write_file }

pub const header = "meter,start,revision,wh\n"

// With the usual waiting period, November is past it and December isn't.
pub const compact = "in out --today 2027-01-07"

pub fn deliver(name: Str, rows: [Str]) { write_file("in/{name}", "{header}{rows.join("\n")}\n") }

// A reading with its repeat and its correction, and a delivery that crosses into December.
pub fn deliver_sample() {
  deliver("a/1.csv", ["a,2026-11-30T12:00:00+09:00,1,1000"])
  deliver("a/2.csv", ["a,2026-11-30T12:00:00+09:00,2,1200"])
  deliver("a/3.csv", ["a,2026-11-30T03:00:00Z,2,1200"])
  deliver("a/4.csv", ["a,2026-11-30T23:30:00+09:00,1,3", "a,2026-12-01T00:00:00+09:00,1,4"])
}

pub fn all_files() -> Map<Text, List<u8>> { main_host().edit_disk(disk => copy disk.files) }

pub fn names_in(folder: Str) -> List<Text> {
  all_files()
    .keys()
    .filter_map(path => path.strip_prefix("{folder}/").map(name => Text(name)))
    .sorted()
}
