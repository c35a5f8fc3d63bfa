// What can be in waiting/ under the name AL8.7, and not be a record that the worker can read.
import file_details
import io
import server/scenarios { write_file }
import ./commands { run_ask }

pub type BadRecord =
  | folder
  | pipe
  | private
  | junk
  | of_another_file
  | link_to_nothing
  | link_to_itself
  | full_folder
  | link_to_another
  | link_out

pub fn leave_bad_record(kind: BadRecord) {
  at: Path = "spool/waiting/AL8.7"
  _ = run_ask("AL8 8 100")
  match kind {
    :folder => io.make_folders(at)
    :full_folder => write_file("spool/waiting/AL8.7/notes", "mine")
    :pipe => file_details.make_pipe(at, 0o644)
    :private => {
      _ = run_ask("AL8 7 100")
      file_details.chmod(at, 0)
    }
    :junk => io.save(at, "junk")
    :of_another_file => io.copy_file("spool/waiting/AL8.8", at)
    :link_to_nothing => file_details.make_symlink("nothing", at)
    :link_to_itself => file_details.make_symlink("AL8.7", at)
    :link_to_another => file_details.make_symlink("AL8.8", at)
    :link_out => file_details.make_symlink("../..", at)
  }
}
