// Takes a row for each gauge, with x where it's usable. Returns the choices, with a dot for a gap.
// `bests` names the best gauge at each step, unless that's always a.
fn choices(a: Str, b: Str, c: Str, bests: Str? = none) -> Text {
  var selector = Selector {}, chosen = ""
  for at in 0..a.size {
    usable = [a[at] == 'x', b[at] == 'x', c[at] == 'x']
    best = if bests is some(names) { Int(names[at] - 'a') } else { 0 }
    choice = selector.choose(usable, best, 3)
    chosen.add(if choice is some(gauge) { ["a", "b", "c"][gauge] } else { "." })
  }

  chosen
}

test "the best gauge comes back once it's steady" {
  expect choices("xx.xxxx", "xxxxxxx", "xxxxxxx") == "aabbbaa"
}

test "a best gauge that comes and goes is left alone" {
  expect choices("x.x.xx.xx.", "xxxxxxxxxx", "..........") == "abbbbbbbbb"
}

// The series doesn't look ahead, as NOTES.md says.
test "a best gauge that fails just after it's steady is used for a single step" {
  expect choices(".xxx.xxx.", "xxxxxxxxx", ".........") == "bbbabbbab"
}

test "when the gauge in use fails, the steadiest takes over" {
  expect choices("xxxx..", "..x.xx", "xxxxxx") == "aaaacc"
}

test "an unsteady gauge is better than a gap" { expect choices("x...", ".x..", "...x") == "ab.c" }

test "a gap doesn't change the gauge in use" {
  expect choices("...xxx", "xx.xxx", "......") == "bb.bba"
}

test "among steady gauges, the series follows the ranking at once" {
  expect choices("xxxxxxxx", "xxxxxxxx", "xxxxxxxx", bests: "aaacbcaa") == "aaacbcaa"
}

test "a new ranking doesn't take the series from a working gauge to an unsteady one" {
  expect choices("xxxxxx", "xxxxxx", "..xxxx", bests: "aacccc") == "aaaacc"
  expect choices("xx.xxx", "......", "xxxxxx", bests: "cccaaa") == "ccccca"
}

test "the other two gauges keep their order" {
  expect choices("xxxx..", "xxxxxx", "xxx...", bests: "cccccc") == "cccabb"
  expect choices("xxxx..", "xxx...", "xxxxxx", bests: "bbbbbb") == "bbbacc"
}

test "after_gap is the same as stepping through a gap" (
  selector: Selector,
  best: Gauge,
  settle: SettleReadings,
) {
  var stepped = copy selector
  expect stepped.choose([false; gauge_count], best, settle) is none
  expect stepped == selector.after_gap()
}
