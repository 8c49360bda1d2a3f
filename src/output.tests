import file_details
import system { FakeDisk, FakeEnv }
import unix

with Fs, Disk, FileInfo, FileControl = FakeDisk.new(), Process = unix.FakeProcess.new()

data CommandLine { out: cli.File }

CommandLine is cli.Cli { out as "OUT" }

test "after a link is switched, a save doesn't touch the folder that it now leads to"
    with Env = FakeEnv { arguments: ["cur/show"] } {
  for path in ["v1/a.m3u8", "v2/show/master.m3u8"] { Fs.files[path] = [] }
  file_details.make_symlink("v1", "cur")
  out = cli.read<CommandLine>("stitch").out
  location = locate(out)

  io.remove("cur")
  file_details.make_symlink("v2", "cur")
  changes_before = Fs.changes_tried
  expect save(out, location, [], "") fails links.Switched(:output("cur/show"))
  expect Fs.changes_tried == changes_before
}
