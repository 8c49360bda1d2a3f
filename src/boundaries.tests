import ./reader
import ./samples { playlist_text }

fn level(words: Str) -> List<Boundary> {
  list(reader.parse(playlist_text(words), :piece(1), "").segments)
}

fn place(levels: [Str], wanted: Time, tolerance: Time, previous: Place? = none) -> Place {
  window = Window { wanted, early: tolerance, late: tolerance }
  Search(levels.map(words => level(words)), [], tolerance, 0)
      .find_place(:at(window), previous, none)
    else []
}

fn place_in(levels: [Str], wanted: Time, early: Time, late: Time) -> Place {
  search = Search(levels.map(words => level(words)), [], 0.1, 0)
  search.find_place(:at(Window { wanted, early, late }), none, none) else []
}

test "a boundary has the time and the stage that its level has reached" {
  expect level("1 2 | 3").map(boundary => "{seconds.show(boundary.time)}/{boundary.stage}")
    == ["0/0", "1/1", "3/2", "6/4"]
}

test "levels with different segments share some boundaries" {
  expect place(["4 4 4 4", "6 6 4"], 12, 0) == [3, 2]
  expect place(["4 4 4 4", "6 6 4"], each(4, 6, 8), 0.1) == []
}

test "the start and the end are boundaries" {
  expect place(["6 6", "12"], 0, 0) == [0, 0]
  expect place(["6 6", "12"], 12, 0) == [2, 1]
  expect place(["6 6", "12"], 1_000_000_000, 0.1) == []
}

test "the tolerance is inclusive, and holds from the wanted time and between levels" {
  expect place(["6 6", "6.1 5.9"], 6, 0.1) == [1, 1]
  expect place(["6 6", "6.100000001 6"], 6, 0.1) == []
  expect place(["5.94 6", "6.06 6"], 6, 0.1) == []
  expect place(["6.11 6", "6.11 6"], 6, 0.1) == []
}

test "a wide tolerance still pairs boundaries that match, and a tie goes to the earlier" {
  expect place(["10.001 2 9", "9.999 2 9"], 11, 3) == [1, 1]
}

test "a break isn't between pieces at one level and inside a piece at another" {
  expect place(["6 | 6", "6 0.2 | 6"], 6, 0.1) == []
  expect place(["6 | 6", "6 0.05 | 6"], 6, 0.1) == [1, 2]
}

test "a second break follows the first directly in every level or in none" {
  expect place(["6 6", "6 0.05 6"], 6.05, 0.1, [1, 1]) == [1, 1]
  expect place(["6 6", "6 0.05 6"], 6.05, 0.1, [1, 2]) == [1, 2]
}

test "a window includes its ends, and has to hold every level's boundary" {
  levels: List<Str> = ["6 6", "6.05 6"]
  expect place_in(levels, 5, 0, 1.05) == [1, 1]
  expect place_in(levels, 5, 0, 1.049999999) == []
  expect place_in(levels, 7, 1, 0) == [1, 1]
  expect place_in(levels, 7, 0.999999999, 0) == []
}

test "a wide window leads to the next shared boundary, and doesn't let the levels part" {
  expect place_in(["4 4 4 4", "6 6 4"], 1, 0, 1_000_000_000) == [3, 2]
  expect place_in(["4 4 4 4", "6 6 4"], 11, 1_000_000_000, 0) == [0, 0]
  expect place_in(["6 6", "6.2 6"], 1, 0, 1_000_000_000) == []
}

test "the spacing includes its end, and has to hold in every level" {
  levels = [level("6 6 6"), level("6.05 5.95 6")]
  position = Position.at(Window { wanted: 12, early: 0, late: 6 })
  expect Search(levels, [], 0.1, 5.95).find_place(position, [1, 1], none) == [2, 2]
  expect Search(levels, [], 0.1, 5.950000001).find_place(position, [1, 1], none) == [3, 3]
  expect Search(levels, [], 0.1, 1_000_000_000).find_place(position, [1, 1], none) is none
}

test "a break keeps the order and the spacing with one that's placed after it" {
  levels = [level("6 6 6 6"), level("6 6.05 5.95 6")]
  position = Position.at(Window { wanted: 13, early: 7, late: 0 })
  expect Search(levels, [], 0.1, 5.95).find_place(position, none, [3, 3]) == [2, 2]
  expect Search(levels, [], 0.1, 5.950000001).find_place(position, none, [3, 3]) == [1, 1]
  expect Search(levels, [], 0.1, 100).find_place(position, none, [1, 1]) == [1, 1]
  expect Search(levels, [], 0.1, 0).find_place(position, none, [0, 0]) is none
}

type Tenths = Int where 0 <= it <= 6
type Wanted = Int where 0 <= it <= 20
type Steps = List<(Tenths, Bool)> where 1 <= it.size <= 5

fn tenths(count: Int) -> Time { Seconds.units(count * 100_000_000) }

fn generated(steps: Steps) -> List<Boundary> {
  level(steps.map(((length, is_last)) => "0.{length} {if is_last { "|" } else { "" }}").join(" "))
}

fn keeps_apart(levels: [List<Boundary>], first: Place, second: Place, spacing: Time) -> Bool {
  gaps = List.filled_by(3, at => levels[at][second[at]].time - levels[at][first[at]].time)
  is_after = second[0] > first[0] and second[1] > first[1] and second[2] > first[2]
  first == second or (is_after and gaps.all(gap => gap >= spacing))
}

test "the search finds the earliest of the best of all places" (
  steps: [Steps; 3],
  wanted_tenths: Wanted,
  early_tenths: Wanted,
  late_tenths: Wanted,
  tolerance_tenths: Tenths,
  spacing_tenths: Tenths,
  previous: [Tenths; 3]?,
  next: [Tenths; 3]?,
) {
  levels = steps.map(one => generated(one))
  (wanted, early, late) = (tenths(wanted_tenths), tenths(early_tenths), tenths(late_tenths))
  (tolerance, spacing) = (tenths(tolerance_tenths), tenths(spacing_tenths))
  taken: Place? =
    previous.map(numbers => List.filled_by(3, at => Size(numbers[at] % levels[at].size)))
  var following: Place? = next.map(
    numbers => List.filled_by(3, at => Size(levels[at].size - 1 - numbers[at] % levels[at].size))
  )

  // Two breaks that are placed are always in order and spaced.
  if (taken, following) is (some(first), some(second))
      and not keeps_apart(levels, first, second, spacing) {
    following = none
  }

  var allowed = Map<Place, Seconds>()
  for i, a in levels[0] {
    for j, b in levels[1] {
      for k, c in levels[2] {
        if taken is some(t) and not keeps_apart(levels, t, [i, j, k], spacing) { continue }
        if following is some(f) and not keeps_apart(levels, [i, j, k], f, spacing) { continue }

        (low, high) = (min(a.time, min(b.time, c.time)), max(a.time, max(b.time, c.time)))
        distance = max(wanted - low, high - wanted)
        is_inside = wanted - early <= low and high <= wanted + late
        if a.stage == b.stage == c.stage and is_inside and high - low <= tolerance {
          allowed[[i, j, k]] = distance + high - low
        }
      }
    }
  }

  found = Search(levels, [], tolerance, spacing)
    .find_place(:at(Window { wanted, early, late }), taken, following)
  expect found == allowed.map((numbers, price) => (price, numbers)).min()?.1
}
