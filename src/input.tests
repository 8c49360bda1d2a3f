import system { FakeDisk }

with Fs, Disk, FileInfo, FileControl = FakeDisk.new()

// A file of several blocks, which begins with these bytes and goes on with zeros.
fn add_large_file(name: Str, start: [u8]) {
  Fs.files[name] = concat([start, List.filled(4 * 4096, u8(0))])
}

test "media that's listed as a piece is refused without being loaded" {
  add_large_file("act1.mp4", concat([[0, 0, 0, 24], "ftypisom"]))
  listed = plan.parse(`{"levels": ["lo"], "pieces": ["act1.mp4"]}`)
  expect read_levels(listed, Folders { plan: ".", output: "/show" }) fails Unusable { .. }
  expect Fs.read never called
}

fn bytes_read() -> Int {
  Fs.read.calls.sum(call => if call.result is :ok(bytes) { Int(bytes.size) } else { 0 })
    + Disk.read_at.calls.sum(call => if call.result is :ok(count) { count } else { 0 })
    + Disk.read_at_yielding.calls.sum(call => if call.result is :ok(count) { count } else { 0 })
}

test "of a file that isn't a plan or a playlist, only the start is read" (start: List<u8>) {
  head = concat([each("", "\u{feff}", " ", "#", "\{", "#EXTM3U\n"), start])
  add_large_file("media", head)
  if each(false, true) {
    expect read_plan("media") fails Unusable { .. }
  } else {
    expect read_part(:pattern("media"), :piece(1), "lo", Folders {
      plan: ".",
      output: "/show",
    }) fails BadPart { .. }
  }

  // Reading stops with the block that has the first zero, at the latest.
  expect 0 < bytes_read() <= (head.find_or_end(0) + 1).round_up(4096)
}

test "raw video with no zero in it is refused without being loaded" {
  Fs.files["act1.y4m"] = concat(["YUV4MPEG2 W1920 H1080\nFRAME\n", List.filled(1 << 20, u8(16))])
  expect read_playlist("act1.y4m", :piece(1), "/show") fails reader.Invalid { .. }
  expect bytes_read() == 4096
}

test "a file that only begins like a playlist isn't read far past its first zero" {
  add_large_file("media", concat(["#EXTM3U\n", List.filled(4088, u8(1))]))
  expect read_playlist("media", :piece(1), "/show") fails reader.Invalid { .. }
  expect bytes_read() == 8192
}

test "a large plan or playlist is still read, however it begins" {
  start = each("", "\u{feff}") + " ".repeat(each(0, 1, 4090, 4095, 5000))
  padding = " ".repeat(5000)
  Fs.files["plan.json"] = concat([start, `{"levels": ["lo"], "pieces": ["lo.m3u8"]}`, padding])
  Fs.files["lo.m3u8"] = concat([start, "#EXTM3U\n#EXTINF:6,\né.ts\n#EXT-X-ENDLIST\n", padding])

  levels = read_levels(read_plan("plan.json"), Folders { plan: ".", output: "/show" })
  expect levels[0].pieces[0].segments.size == 1
}
