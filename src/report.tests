import ./samples { level }

fn report_on(low: [Str], high: [Str]) -> Report {
  Report(join.join([level("lo", low), level("hi", high)], [], 0.1, 0), 0.1)
}

fn mismatches(low: [Str], high: [Str]) -> List<Text> {
  text = report_on(low, high).text()
  text.lines().filter(line => line.ends_with("MISMATCH")).map(line => Text(line.cut_text("  ").0))
}

test "a difference of exactly the tolerance isn't a mismatch" {
  expect report_on(["6"], ["3 3.1"]).is_clean()
  expect not report_on(["6"], ["3 3.100000001"]).is_clean()
  expect report_on(["6"], ["3 3.100000001"])
    .text()
    .contains("6.000000000  6.100000001  0.100000001")
}

test "a mismatch is found whichever level has it" {
  odd_one = each(0..4)
  levels = List.filled_by(4, at => level("{at}", [if at == odd_one { "6.2" } else { "6" }]))
  expect Report(join.join(levels, [], 0.1, 0), 0.1).summary() == "4 levels joined, 2 mismatches"
}

test "small differences are reported where they add up" {
  expect mismatches(["6", "6", "6", "6"], ["6.08", "6.08", "5.92", "5.92"])
    == ["piece 2 to piece 3"]
  expect mismatches(["6", "6"], ["6.08", "6.08"]) == ["total"]
}

test "a piece's own discontinuity has to come at matching times" {
  expect mismatches(["4 | 8"], ["8 | 4"]) == ["within piece 1"]
}

test "dropped bitrates are noted" {
  text = report_on(["#EXT-X-BITRATE:800 6", "6"], ["6", "6"]).text()
  expect text.contains("\nlo has no #EXT-X-BITRATE tags") and not text.contains("\nhi has no")
}

test "a report's levels can be read back from its text" {
  names: List<Text> = each(["lo"], ["apart", "Duration", "720p@2.5"])
  report = Report(join.join(names.map(name => level(name, ["6", "6"])), [], 0.1, 0), 0.1)
  expect levels_in(report.text()) == names
  expect levels_in(signature).is_empty()
}
