// Removes an original from the inbox, once the archive has all of its rows.
import io
import ./archive { Accounted }
import ./inbox { Original, set_aside_suffix }
import ./readings

// Where the system can't say whether a file is open, an upload is over once it's this long idle.
const upload_pause = 30m

// What came of clearing an original.
pub type Clearance = removed | may_be_uploading | open_for_writing | changed

// A network disk's clock may be ahead of ours.
fn is_recent(modified: Moment) -> Bool { (Clock.now() - modified).abs() < upload_pause }

// This goes by what the file holds now, and not by the scan.
fn remove_if_accounted(folder: io.Folder, name: Str, accounted: Accounted) -> Clearance {
  claim before io.Folder.remove(within, removed, _) {
    last inbox.read_rows(source, checked) returned rows
      and source.name == within.name_of(removed)
      and checked == removed
      and every row in rows { accounted.rows.has(row) }
  }

  claim before io.Folder.remove(_, removed, _) { removed == name }
  claim never uses files except [files.read, io.Folder.remove]

  is_open = folder.is_open_for_writing(name)
  if is_open == true { return :open_for_writing }
  rows = inbox.read_rows(folder.open(name), name) catch failure {
    match failure {
      readings.Malformed(_) => return :changed
      io.Error(e) => if e.reason is :too_large { return :changed } else { fail e }
    }
  }

  if not rows.all(row => accounted.rows.has(row)) { return :changed }

  // This comes after the read, so that it notices a row that was written during it.
  if is_open is none and folder.stat(name) is some(stat) and is_recent(stat.modified.moment()) {
    return :may_be_uploading
  }

  folder.remove(name, durable: false)
  :removed
}

// A name that's too near the disk's limit for its file to be set aside.
pub data NameTooLong {}

pub NameTooLong is Shown {
  fn text(self) -> Text { "its name is too long to add {set_aside_suffix} to" }
}

// Returns the name that an original has while it's being cleared. One that an earlier run set aside
// may still be waiting for its month, and mustn't hold this one up.
fn set_aside_name(folder: io.Folder, name: Str) -> Text {
  if name.ends_with(set_aside_suffix) { return name }
  var set_aside = Text(name)
  loop {
    set_aside.add(set_aside_suffix)
    is_taken = folder.exists(set_aside) catch io.Error { reason: :invalid, .. } {
      fail NameTooLong {}
    }

    if not is_taken { return set_aside }
  }
}

// Returns the file's new name. Only the run that has the inbox's lock makes such names, so one
// that's free stays free.
fn move_aside(folder: io.Folder, name: Str) -> Text {
  claim if succeeds { result.ends_with(set_aside_suffix) }
  claim before io.Folder.rename(within, _, to, _, into) {
    last io.Folder.exists(source, checked) returned false
      and source.name == within.name
      and checked == to
      and into is none
  }

  claim never uses files except [files.read, io.Folder.rename]

  set_aside = set_aside_name(folder, name)
  if set_aside != name { folder.rename(name, set_aside, durable: false) }
  set_aside
}

fn put_back(folder: io.Folder, set_aside: Str, name: Str) {
  claim never uses files except [io.Folder.rename_new]

  if set_aside == name { return }

  // If a new delivery has taken the name, the next run finds this one where it is.
  folder.rename_new(set_aside, name, durable: false) catch io.Error { reason: :exists, .. } {}
}

// Returns what `clear` is expected to do. An upload that's seen to be open now may be closed by
// then, so it's still expected to go.
pub fn foresee(folder: io.Folder, original: Original) -> Clearance {
  _ = set_aside_name(folder, original.name)
  if is_recent(original.modified) and folder.is_open_for_writing(original.name) is none {
    :may_be_uploading
  } else {
    :removed
  }
}

// Removes an original if its upload is over and every row in it is accounted for. The file is
// renamed before it's checked, so that a roof which delivers under the same name between the check
// and the removal can't lose the new file.
pub fn clear(folder: io.Folder, original: Original, accounted: Accounted) -> Clearance {
  // An upload isn't renamed if that can be helped, since its roof may open it by name again.
  if foresee(folder, original) is :may_be_uploading { return :may_be_uploading }

  set_aside = move_aside(folder, original.name)
  clearance = remove_if_accounted(folder, set_aside, accounted)
  if clearance is not :removed { put_back(folder, set_aside, original.name) }
  clearance
}

// Makes the removals of these originals durable, which is far quicker for all of them at once.
pub fn sync_folders_of(folder: io.Folder, names: [Str]) {
  var parents = Set<Text>()
  for name in names {
    parents.add(if name.cut_last('/') is (parent, some(_)) { parent } else { "" })
  }

  folder.sync_all(parents.keys())
}
