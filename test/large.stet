// Runs the package on tables as large as Unicode, on very long chains and on very long names.
import lookalike { Pair, ScriptRange, Scripts, Table }
import unicode
import ./checks { confirm, timed }

fn main() {
  all = List.filled_by(0x11_0000, code => code).filter_map(code => Char.of(u32(code)))
  timed("Unicode's decompositions", limit: none, () => check_decompositions(all))
  timed("Unicode's scripts", limit: none, () => check_scripts(all))
  timed("long chains", limit: none, () => check_chains(all.last_items(200_000)))
  timed("pairs of every width", limit: none, () => check_widths(all.last_items(50_000)))
  timed("long names", limit: none, () => check_long_names())
}

// Pairs each character with its compatibility decomposition, which is then a reference to compare
// the table with.
fn check_decompositions(all: [Char]) {
  pairs: List<Pair> = all.map(c => ("{c}", unicode.nfkd("{c}"))).filter(pair => pair.0 != pair.1)
  table = Table.new(pairs)
  var owners = Map<Text, Text>()
  for c in all {
    reference = unicode.nfkd("{c}")
    skeleton = table.skeleton("{c}")
    confirm(table.skeleton(reference) == skeleton, "a character clashes with its decomposition")
    confirm(owners.get_or_insert(skeleton, reference) == reference, "no other characters clash")
  }
}

// Gives each character a range of its own, last first.
fn check_scripts(all: [Char]) {
  ranges =
    all.reversed().map(c => ScriptRange { first: c, last: c, script: unicode.script(c).label })
  scripts = Scripts.new(ranges, [["Latn", "Hani", "Hira", "Kana"]], neutral: ["Zyyy", "Zinh"])
  confirm(all.all(c => scripts.script_of(c) == unicode.script(c).label), "each has its script")
  confirm(not scripts.is_mixed("DJ ラーメン屋さん"), "Japanese isn't mixed")

  // Most of the characters that have a script are Han, so its mixture is the one to expect.
  assigned = all.filter(c => unicode.script(c) != :unknown)
  mixing = scripts.mixing(Text.from_chars(assigned)) else panic("all of Unicode is mixed")
  confirm(mixing.expected.sorted() == ["Hani", "Hira", "Kana", "Latn"], "Han is expected")
  others = assigned.count(
    c => unicode.script(c) is not :han | :hiragana | :katakana | :latin | :common | :inherited
  )
  confirm(mixing.strays.size == others, "each other character is pointed out")
}

fn check_chains(chars: [Char]) {
  links: List<Pair> = List.filled_by(chars.size - 1, at => ("{chars[at]}", "{chars[at + 1]}"))
  first = "{chars[0]}"
  last = "{chars[chars.size - 1]}"
  for pairs in [links, links.reversed()] {
    confirm(Table.new(pairs).skeleton(last) == first, "a chain settles")
    confirm(Table.new(pairs + [(first, "")]).skeleton(last) == "", "a chain vanishes")
    growing = pairs.map(pair => (pair.0, pair.1 + "x")) + [(last, first)]
    is_refused = {
      _ = Table.new(growing)
      false
    } catch :expands_forever(cycle) {
      cycle.sorted() == chars
    }

    confirm(is_refused, "a long cycle is refused, and all of it is reported")
    shows_cause = {
      _ = Table.new([(first, "rn")] + pairs + [(last, "nn")])
      false
    } catch :conflict(pair, texts) {
      pair == (last, "nn") and texts == ("rn", "nn")
    }

    confirm(shows_cause, "a conflict shows the spelling at the far end of a chain")
  }
}

// The same characters are cut into many short runs, fewer long ones, or just one. Each run is
// paired with what it looks like, and is a spelling of "m". None of that may be slow.
fn check_widths(chars: [Char]) {
  for look in ["a", ""] {
    singles: List<Pair> = chars.map(c => ("{c}", look))
    for width in [2, 250, chars.size] {
      runs = chars.chunks(width).map(run => Text.from_chars(run))
      skeleton = look.repeat(width)
      pairs = singles + runs.map(run => (run, skeleton)) + runs.map(run => ("m", run))
      for ordered in [pairs, pairs.reversed()] {
        // Each takes about a tenth of a second, so the limit leaves room for a slow machine.
        timed("runs of {width}", 10s, () => {
          table = Table.new(ordered, max_expansion: width)
          confirm(table.skeleton("m") == skeleton, "m is spelled as each run is")
        })
      }
    }
  }
}

fn check_long_names() {
  table = Table.new([("rn", "m"), ("w", "vv")])
  count = 1_000_000
  pieces = table.explain("m".repeat(count), "rn".repeat(count))
  confirm(pieces?.size == count, "each m is a piece")
  overlapping = table.explain("v" + "w".repeat(count), "w".repeat(count) + "v")
  confirm(overlapping?.size == 1, "spellings that keep overlapping are one piece")
}
