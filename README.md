# lookalike
A Stet package that notices when a new name merely looks like an existing one, as "rn" looks like "m", and flags names that mix writing systems. You supply the look-alike pairs, the script of each range of characters, and the mixtures that are normal.

Add it to your program with `stet add PATH/TO/THIS/FOLDER names/lookalike`.

```stet
import names/lookalike { ScriptRange, Scripts, Table }

fn main() {
  table = Table.new([("rn", "m"), ("I", "l"), ("l", "1"), ("\u{200b}", "")])
  Console.print(table.skeleton("Iime"))  // 1irne
  if table.explain("Iirne", "lime") is some(pieces) {
    for piece in pieces { Console.print("{piece}") }  // "I" looks like "l", and so on
  }

  ranges = [
    ScriptRange { first: '0', last: '9', script: "Common" },
    ScriptRange { first: 'A', last: 'Z', script: "Latin" },
    ScriptRange { first: 'a', last: 'z', script: "Latin" },
    ScriptRange { first: '\u{400}', last: '\u{4ff}', script: "Cyrillic" },
    ScriptRange { first: '\u{4e00}', last: '\u{9fff}', script: "Han" },
  ]

  scripts = Scripts.new(ranges, mixtures: [["Latin", "Han"]])
  if scripts.mixing("p\u{430}ypal") is some(mixing) {
    Console.print("{mixing}")  // expected Latin, but "<U+0430>" is Cyrillic
  }
}
```

demo/main.stet is a whole sign-up desk, which keeps its members in a Map by their skeletons.

| Call | What it does |
|-|-|
| `Table.new(pairs)` | Settles chains of pairs into one mapping, or says why it can't. |
| `table.skeleton(name)` | Returns the form that all names which look alike share. |
| `table.clashes(a, b)` | Says whether two names look alike. |
| `table.explain(a, b)` | Cuts a clash into its smallest matching pieces. It's none if there's no clash. |
| `Scripts.new(ranges, mixtures, neutral)` | Checks the ranges, mixtures and neutral scripts, and prepares them for lookups. |
| `scripts.is_mixed(name)` | Says whether a name has several scripts that no one mixture permits. |
| `scripts.mixing(name)` | Returns the expected scripts and each character outside them. It's none if the name isn't mixed. |
| `scripts.script_of(c)`, `scripts.scripts_in(name)` | Return the script of a character, or the scripts of a name. |

## Pairs
- A pair works both ways, and the order of the pairs makes no difference. Pair a character with `""` if it's invisible.
- Only your pairs count. To ignore case, pair each capital with its small letter. Those chain too, so with "I" ~ "l", "i" then clashes with "l".
- To ignore how an accent was typed, pass the pairs through `unicode.nfd`, and compare names by `unicode.nfd(table.skeleton(unicode.nfd(name)))`, as the demo does. Without the outer call, an invisible character between two accents can disguise a name. `clashes` and `explain` don't see that disguise.
  - This is only sure where each accent is paired with nothing but `""` and accents of its own combining class, since NFD puts accents in order by class. U+0326 and U+0327 are of different classes. With those paired and U+200B invisible, "e" U+0327 U+0323 and "e" U+0323 U+200B U+0327 get different keys.
  - Under NFD, "í" ~ "i" is refused as expanding forever, since "í" is then "i" and an accent. To ignore that accent, pair it (U+0301) with `""`, which ignores it on every letter.
- Turn away a name whose skeleton is empty, as the demo does. It has nothing visible, but it isn't mixed, and the first such name clashes with nobody. This only finds the characters that your pairs make invisible.
- A skeleton is for comparing and not for showing. If you store skeletons, make them again when the pairs change.

| A table is refused with | If | Such as |
|-|-|-|
| `:expands_forever` | A character leads to longer text that has it again | "m" ~ "rn" with "n" ~ "m" |
| `:conflict` | Two spellings are paired, but the characters in which they differ aren't | "m" ~ "rn" with "m" ~ "nn", but no "r" ~ "n" |
| `:too_long` | A character becomes more than `max_expansion` characters, which is 1,000 unless you pass another | 40 pairs that each double the last |

`:conflict(pair, texts)` has the pair at fault, and the text that each of its sides was reduced to, in the same order. For "m" ~ "rn" with "m" ~ "nn", those are `("m", "nn")` and `("rn", "nn")`.

## Scripts
- "Common" and "Inherited" go with every script, so give those to digits, punctuation and combining marks. To use other names, pass `neutral`.
- The characters in no range count as one more script, "Unknown". So cover all of each script that you expect, or "Anna" is mixed for want of a range with "A". If you normalize names, cover the marks that come off too, as U+3099 does from "だ".
- A mixture permits any of its scripts together, but two mixtures don't add up.

| `Scripts.new` refuses with | If |
|-|-|
| `:backward_range` | A range ends before it begins |
| `:two_scripts` | A character is in ranges of two scripts |
| `:no_such_script` | A mixture has a script that no range has, other than "Unknown" |
| `:no_such_neutral` | `neutral` has a script that no range has, other than "Common", "Inherited" or "Unknown" |

## What's proved
The proofs are about calls that return or are refused. They take the claims of Stet's own libraries as given. They cover the text that you pass in, and not any normalizing that you do before or after.

**Skeletons**
- The skeleton of a skeleton is itself, and two names clash exactly when their skeletons are equal.
- Two names clash exactly when some chain of swaps, each of one side of a pair for the other, leads from one to the other. swaps.stet defines that from your pairs alone.
- A skeleton is the longest spelling of the name that has no invisible characters. Among those as long, it has the lowest code point at each place.
- The order of the pairs and of their sides changes no skeleton.
- Every clash has an explanation, and nothing else does. Its pieces join up to the two names, and both sides of each reduce to its skeleton.

**Building a table**
- It always ends. In a table that's accepted, no name clashes with itself plus visible text, so pairs that would expand forever are never accepted. No character is replaced by more than `max_expansion`.
- It's refused only if no mapping of each character to a final form could give the clashes above within `max_expansion`, while hiding only the characters that NOTES.md calls invisible. So the order of the pairs doesn't decide whether it's accepted. Both leave out a `max_expansion` of 0.
- In `:expands_forever`, your pairs lead from each character to visible text that has the next, and at least once to more than that. In `:too_long`, they lead from the character to more visible text than the limit. In `:conflict`, the pair is one of yours, the two texts differ, and your pairs lead from each side to its text.

**Scripts**
- Ranges, mixtures and neutral scripts are refused exactly when they have one of the four faults above, and the error names a real one. `:no_such_neutral` names the first such script in the list, and is only given if there's no other fault.
- Once they're accepted, each script in a mixture or in `neutral` is the script of some character, apart from the names that need no range.
- A character has the script of the range that you gave it. A name is flagged exactly when it's neither in one script nor within one mixture, leaving neutral characters aside.
- A mixed name's expected scripts are one script or part of one mixture. The name uses each of them, and no other script or mixture would leave fewer characters out.
- The characters pointed out are exactly those that are neither neutral nor expected. There's at least one, and each has its right script and place in bytes.

## What's checked on every call
The proofs above rest on these checks in `Table.new`.
- The two sides of each of your pairs clash. Otherwise the table is refused as a conflict, and it's proved that this never happens to one that could be settled.
- Stet's `graph.dependency_order` makes no claims, so its answer is checked: an order has every character that's replaced, each after its parts, and a cycle is a real one. A wrong answer would panic.

## What's only tested
- That the package's `panic` lines, those checks among them, are never reached.
- Which error a table gets, and that the pair in `:conflict` is at fault: once the blamed pairs are dropped the table is sound, and none could be put back. Also that its texts are reduced all the way, to their skeletons in that sound table. These and exact skeletons are compared with a slow model on tables of up to seven letters. Tables of 500 characters are tried against planted answers and faults.
- That an explanation's pieces are as small as possible.
- That a mixture's fault is reported before a range's.
- How a tie between expected scripts is broken, the order in which scripts are listed, and the wording of messages.
- The way to normalize names that's shown above, and its limit.
- The demo. All that's proved of it is that no member is kept under an empty skeleton.
- Speed, on large inputs: Unicode's decompositions, a range for every character, chains of 200,000 pairs, a pair of 50,000 characters and names of a million characters each take about a second or less.
