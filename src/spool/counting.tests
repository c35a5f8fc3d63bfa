import file_details
import system { Disks, FakeDisk }
import tasks

with Fs, Disk, Disks, FileInfo, FileControl = FakeDisk.new()

test "files count wherever they are under files/, and folders themselves take nothing" {
  records = spool_with_request()
  io.make_folders("spool/files/mine/2019")
  io.make_folders("spool/files/unused")
  expect records.usage(expected: 0).bytes == 0

  io.save("spool/files/AL8.1", "1")
  io.save("spool/files/mine/.hidden", "22")
  io.save("spool/files/mine/2019/AL8.2", "4444")
  expect records.usage(expected: each(0, 7, 99)).bytes == 7
}

test "a folder that's renamed while the files are counted isn't taken for freed space" {
  records = spool_with_request()
  io.make_folders("spool/files/mine")
  io.save("spool/files/mine/AL8.1", "12345")
  (counted, _) = simulate(
    only: [],
    () => tasks.all(
      () => records.usage(expected: 5).bytes,
      () => {
        _ = tasks.yield_now()
        io.rename("spool/files/mine", "spool/files/ours")
      },
    ),
  )
  expect counted == 5
}

test "a folder that's replaced by a link while the files are counted doesn't fail the count" {
  records = spool_with_request()
  io.make_folders("spool/files/mine")
  io.save("spool/files/AL8.1", "12345")
  (counted, _) = simulate(
    only: [],
    () => tasks.all(
      () => records.usage(expected: 0).bytes,
      () => {
        _ = tasks.yield_now()
        io.rename("spool/files/mine", "home", durable: false)
        file_details.make_symlink("../../home", "spool/files/mine")
      },
    ),
  )
  expect counted >= 5
}

type Replacement = nothing | file | folder | link_out | link_in | link_to_itself

fn replace_my_folder(replacement: Replacement) {
  at: Path = "spool/files/mine"
  io.rename(at, "home", durable: false)
  match replacement {
    :nothing => {}
    :file => io.save(at, "", durable: false)
    :folder => io.make_folders(at, durable: false)
    :link_out => file_details.make_symlink("../../home", at)
    :link_in => file_details.make_symlink("stays", at)
    :link_to_itself => file_details.make_symlink("mine", at)
  }
}

test "whatever takes a folder's place, at any point in a count, the rest is counted" {
  records = spool_with_request()
  io.make_folders("spool/files/mine/2019/june")
  io.make_folders("spool/files/stays")
  io.save("spool/files/stays/AL8.1", "x".repeat(1000))
  replacement = each(Replacement.all)
  turns = each(0..8)
  (counted, _) = simulate(
    only: [],
    () => tasks.all(
      () => records.usage(expected: 0).bytes,
      () => {
        for _ in 0..turns { _ = tasks.yield_now() }
        replace_my_folder(replacement)
      },
    ),
  )
  expect 1000 <= counted <= 1000 + "../../home".size
}

// Sizing up what's in a folder takes the rights to list it and to enter it.
fn lets_worker_look(mode: Int) -> Bool { mode & 0o500 == 0o500 }

test "whatever the modes below files/, just what can be looked at is counted" {
  records = spool_with_request()
  io.make_folders("spool/files/mine/2019")
  io.make_folders("spool/files/yours")
  io.save("spool/files/AL8.1", "1")
  io.save("spool/files/mine/AL8.2", "22")
  io.save("spool/files/mine/2019/AL8.3", "4444")
  io.save("spool/files/yours/AL8.4", "88888888")
  outer = 0o111 * each(0..8)
  inner = 0o111 * each(0..8)
  file_details.chmod("spool/files/AL8.1", 0)  // A file's size is known without opening it.
  file_details.chmod("spool/files/mine/2019", inner)
  file_details.chmod("spool/files/mine", outer)

  mine = if not lets_worker_look(outer) { 0 } else if not lets_worker_look(inner) { 2 } else { 6 }
  expect records.usage(expected: each(0, 99)).bytes == 1 + mine + 8
}

type Chain { depth: Int where 0 <= it <= 150, name: ChainName }
type ChainName = d | run_000001
type Chains = List<Chain> where it.size <= 3

test "however deep the folders go, a count looks into just the first hundred, and names the next" (
  drawn: Chains,
) {
  records = spool_with_request()
  chains = drawn + [Chain { depth: each(100, 101, 102), name: :d }]
  var past_limit = Set<Text>()
  for index, chain in chains {
    var folder = "spool/files"
    for depth in 1..=chain.depth {
      folder += "/{chain.name.name}{index}"
      Fs.write_file("{folder}/AL8.1", "1")
      if depth == 101 { past_limit.add(folder) }
    }
  }

  within_limit = chains.sum(chain => min(chain.depth, 100))
  expect records.usage(expected: 0) == Usage { bytes: within_limit, uncounted_folders: past_limit }
}

test "files/ itself isn't taken to be empty if it can't be looked into" {
  records = spool_with_request()
  io.save("spool/files/AL8.1", "1")
  file_details.chmod("spool/files", each(0o000, 0o111, 0o333, 0o444, 0o666))
  expect records.usage(expected: 0) fails io.Error { reason: :denied, .. }
}

test "a failing disk fails a count, and never makes it too low" {
  records = spool_with_request()
  io.make_folders("spool/files/mine/2019")
  io.save("spool/files/mine/2019/AL8.1", "12345")
  Fs.failing_calls = [each(0..20)]
  counted = records.usage(expected: 0).bytes catch _ { return }
  expect counted == 5
}
