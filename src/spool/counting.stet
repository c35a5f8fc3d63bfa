// Counts the space that's taken under files/.
part of spool

// What the landed files take, apart from those in folders that are private or too deep.
pub data Usage { bytes: i128, uncounted_folders: Set<Text> }

// A count can miss what's being moved from one folder to another, so space is only taken to have
// been freed if a second count agrees.
pub fn Spool.usage(self, expected: i128) -> Usage {
  claim if succeeds {
    every Spool.count_files(_) returned counted { counted.bytes <= result.bytes }
  }

  claim if succeeds {
    Spool.count_files.calls.size >= if result.bytes < expected { 2 } else { 1 }
  }

  first = @count_files()
  if first.bytes >= expected { return first }

  second = @count_files()
  if second.bytes > first.bytes { second } else { first }
}

// The deeper a folder is, the more it costs to look into, so a long chain would stall the worker.
const deepest_counted = 100

fn is_counted(folder: Str) -> Bool { folder.count("/") < deepest_counted }

// Counts all that's under files/, since people may sort their files into folders there.
fn Spool.count_files(self) -> Usage {
  files = io.Folder.open_to_read("{@top}/files")
  var uncounted_folders = Set<Text>()
  entries = files.walk(enter: is_counted, on_failure: (folder, failure) => {
    match failure.reason {
      :denied => uncounted_folders.add(files.name_of(folder))
      // A folder that has just been replaced is as gone as one that has been removed.
      :not_folder | :link => {}
      else => fail failure
    }
  })

  for entry in entries {
    if entry.stat.kind is :folder and not is_counted(entry.name) {
      uncounted_folders.add(files.name_of(entry.name))
    }
  }

  bytes = entries.sum(entry => if entry.stat.kind is :folder { 0 } else { i128(entry.stat.size) })
  Usage { bytes, uncounted_folders }
}
