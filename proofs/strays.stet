// Why the choice with the highest count has the fewest strays.

part of lookalike

spec fn Scripts.are_counts_of(self, counts: Map<Text, Int>, chars: [Char]) -> Bool {
  every script: Text {
    (counts.get(script) else 0) == chars.count(c => @script_of(c) == script)
  }
}

spec fn total_in(counts: Map<Text, Int>, scripts: [Text]) -> Int {
  scripts.sum(script => counts.get(script) else 0)
}

spec fn part_in(used: [Text], mixture: [Text]) -> [Text] {
  used.filter(script => mixture.has(script))
}

// Each script by itself, and then the part of each mixture that the name uses.
spec fn are_choices(choices: [List<Text>], used: [Text], mixtures: [List<Text>]) -> Bool {
  choices.size == used.size + mixtures.size
    and (every at, script in used { choices[at] == [script] })
    and every at, mixture in mixtures { choices[used.size + at] == part_in(used, mixture) }
}

spec fn are_distinct(scripts: [Text]) -> Bool {
  every j, script in scripts {
    every i in 0..j { scripts[i] != script }
  }
}

proof fn most_is_likeliest(
  scripts: Scripts,
  chars: [Char],
  counts: Map<Text, Int>,
  used: [Text],
  choices: [List<Text>],
  best: [Text],
) {
  require scripts.are_counts_of(counts, chars), scripts.are_scripts_of(used, chars), used.size > 0
  require are_choices(choices, used, scripts.mixtures), choices.has(best)
  require every choice in choices { total_in(counts, choice) <= total_in(counts, best) }
  claim scripts.is_likeliest(best, chars)

  if choices.find(best) is some(at) {
    if at >= used.size { part_is_distinct(used, scripts.mixtures[at - used.size]) }
    prove are_distinct(best) and every script in best { used.has(script) }
  }

  // The first choice covers some character, so the best one does too.
  prove total_in(counts, choices[0]) > 0
  counts_cover(scripts, chars, counts, best)
  prove every c in chars {
    scripts.stray_count(chars, best) <= scripts.stray_count(chars, [scripts.script_of(c)])
  } by {
    if used.find(scripts.script_of(c)) is some(at) {
      counts_cover(scripts, chars, counts, choices[at])
    } else {
      count_same(
        chars,
        each => scripts.is_stray(each, [scripts.script_of(c)]),
        each => scripts.is_stray(each, []),
      )
    }
  }

  prove every at, mixture in scripts.mixtures {
    scripts.stray_count(chars, best) <= scripts.stray_count(chars, mixture)
  } by {
    part = part_in(used, mixture)
    part_is_distinct(used, mixture)
    prove total_in(counts, choices[used.size + at]) <= total_in(counts, best)
    counts_cover(scripts, chars, counts, part)
    count_same(chars, c => scripts.is_stray(c, mixture), c => scripts.is_stray(c, part))
  }
}

proof fn part_is_distinct(used: [Text], mixture: [Text]) {
  require are_distinct(used)
  claim are_distinct(part_in(used, mixture))

  if used.size > 0 { part_is_distinct(used[..used.size - 1], mixture) }
}

// Each character that a choice's counts cover is one stray fewer.
proof fn counts_cover(scripts: Scripts, chars: [Char], counts: Map<Text, Int>, choice: [Text]) {
  require scripts.are_counts_of(counts, chars), are_distinct(choice)
  require every script in choice { not scripts.neutral.has(script) }
  claim scripts.stray_count(chars, choice) + total_in(counts, choice)
    == scripts.stray_count(chars, [])

  if choice.last() is some(script) {
    rest = choice[..choice.size - 1]
    counts_cover(scripts, chars, counts, rest)
  }
}
