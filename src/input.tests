import system { FakeDisk }

with Fs, Disk, FileInfo, FileControl = FakeDisk.new()

// A file of a megabyte, which begins with these bytes.
fn add_large_file(name: Str, start: [u8]) {
  Fs.files[name] = concat([start, List.filled(1 << 20, u8(0))])
}

test "media that's listed as a piece is refused without being loaded" {
  add_large_file("act1.mp4", concat([[0, 0, 0, 24], "ftypisom"]))
  listed = plan.parse(`{"levels": ["lo"], "pieces": ["act1.mp4"]}`)
  expect read_levels(listed, Folders { plan: ".", output: "/show" }) fails Unusable { .. }
  expect Fs.read never called
}
