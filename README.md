# lookalike
This is a Stet package for sign-up forms. It keeps a register of names, and turns away a new name that merely looks like an existing one, as "rn" looks like "m". It also turns away a name that mixes writing systems or hides a character, and it always says why. You supply the look-alike pairs, the script of each range of characters, and the mixtures of scripts that are normal.

## Signing names up
Make a program with `stet new signup tool empty`, and in its folder run `stet add PATH/TO/THIS/FOLDER names/lookalike`. Put this in src/main.stet, and run it with `stet run`.

```stet
import names/lookalike { Register, ScriptRange, Scripts }

fn main() {
  scripts = Scripts.new([
    ScriptRange { first: ' ', last: ' ', script: "Common" },
    ScriptRange { first: '0', last: '9', script: "Common" },
    ScriptRange { first: 'A', last: 'Z', script: "Latin" },
    ScriptRange { first: 'a', last: 'z', script: "Latin" },
    ScriptRange { first: '\u{c0}', last: '\u{24f}', script: "Latin" },
    ScriptRange { first: '\u{300}', last: '\u{36f}', script: "Inherited" },
    ScriptRange { first: '\u{400}', last: '\u{4ff}', script: "Cyrillic" },
  ])

  var register = Register.new([("rn", "m"), ("I", "l"), ("l", "1"), ("\u{200b}", "")], scripts)
  register.reserve("admin")
  for name in ["paypal", "PAYPAL", "PaypaI", "Adrnin", "b\u{430}nk", "anna lee", "bob "] {
    Console.print("{name} {register.sign_up(name)}")
  }
}
```
```
paypal is welcome
PAYPAL is taken by "paypal"
PaypaI looks like "paypal" (in "PaypaI" and "Paypal", "I" looks like "l")
Adrnin is reserved for "admin" (in "Adrnin" and "Admin", "rn" looks like "m")
bаnk mixes scripts: expected Latin, but "<U+0430>" is Cyrillic
anna lee is welcome
bob  hides " " at byte 3
```

Give a range to every character that you want to allow, including spaces and punctuation. Without the first range above, "anna lee" would be refused as mixed. Before you rely on a register, read its [limits](#limits).

The demo is a sign-up desk that tries a dozen names, and words some of the answers for itself. To run it, type `stet run demo/main.stet` in this folder.

## The register
| Call | What it does |
|-|-|
| `Register.new(pairs, scripts, max_expansion)` | Makes an empty register. It puts the pairs in NFD, and then refuses them as a table would. A conflict gives the pair as you passed it, and its texts in NFD. |
| `register.sign_up(name)` | Returns an `Answer`. A name that's welcome becomes the newest member, exactly as it was typed. |
| `register.ask(name)` | Returns the same answer, without anyone joining. |
| `register.members()` | Lists the members, oldest first. |
| `register.find(name)`, `register.remove(name)` | Return the member with the same small form, or none. A mere look-alike finds nobody. |
| `register.restyle(name)` | Gives this spelling to the member that `find` would return, and returns a `Restyling`. |
| `register.reserve(name)` | Keeps newcomers from any name that collides with it. It may be any text, and members stay. Reserving it again changes nothing. |
| `register.reserved()` | Lists the reserved names, earliest first. |
| `register.release(name)` | Releases the reserved name with exactly that text, and says whether there was one. |
| `register.moved_to(pairs, scripts, max_expansion)` | Returns a register with new rules and a report, and leaves this one as it was. |

Only listing and moving go through all the names.

To use Unicode's list of look-alikes (confusables.txt), leave out the pairs whose first side changes in NFD, since some of those conflict, as "Ő" ~ "Ö" does. Unicode never uses them either, as it puts a name in NFD first.

```stet
pairs = confusables.filter(pair => unicode.nfd(pair.0) == pair.0)
```

### Forms
A name has four forms, each in NFD: as typed, small (by Unicode's full case folding), the small form in capitals, and the small form with only its first character in capitals. Two texts look alike if they have the same key, which is `table.skeleton(unicode.nfd(text))` with each run of accents sorted. An accent is a character whose combining class isn't 0. Two names collide if any form of one looks like any form of the other.

The order of the accents in a run is ignored, once look-alikes are replaced and invisible characters are gone. So "ǖ" and "ṻ" collide, though neither finds the other.

### Answers
A name gets the first of these that applies.

| Answer | If | It has |
|-|-|-|
| `:blank` | Its key as typed is empty | |
| `:taken(member)` | A member has the same small form | That member |
| `:looks_like(collisions)` | It collides with members | A `Collision` for each, oldest first |
| `:reserved(collision)` | It collides with a reserved name | A `Collision` for the earliest |
| `:mixed(mixing)` | It mixes scripts | The unexpected characters, and their places in the name as typed |
| `:hides(hidden)` | It hides a character | The first such `char`, and its place `at`, in bytes from the start of the name as typed |
| `:welcome` | None of those applies | |

A `Collision` has the other `name`, the two `forms` that matched with the newcomer's first, and their `pieces`. The forms are the newcomer's earliest that matches, and the other name's earliest that matches that. The pieces are those of `table.explain`, if it has any. If the forms only match once their accents are put in order, those accents share a piece.

Scripts are checked on the name as it was typed. So give ranges both to accented letters, such as U+00E9, and to the marks that can be typed after a letter, such as U+0301.

### Hidden characters
Three kinds of character count as hidden, since each could make a name a perfect copy of another. Here, a character is invisible if your pairs make its key empty.
- A character that changes direction is hidden, whatever your pairs say. Those are U+061C, U+200E, U+200F, U+202A to U+202E, and U+2066 to U+2069. U+202E "lapyap" shows as "paypal".
- White space, as Unicode defines it, is hidden if it isn't invisible and only white space and invisible characters lie between it and an end of the name. A space inside a name isn't hidden, though it needs a range in a neutral script, as in the first example.
- A control character (category Cc), or one that Unicode calls default ignorable, such as U+034F, is hidden unless it's invisible.

Some languages need a joiner, such as U+200C. To permit one, pair it with `""`, and give it a range in a neutral script so that it doesn't make a name mixed. A name then collides with the same name without it.

### Restyling
`restyle` lets a member change their capitals, or how their accents are typed. They're kept exactly as newly typed, in the same place in the list, and the old spelling is forgotten. The spelling that they already have succeeds, and changes nothing.

```stet
match register.restyle("PayPal") {
  :restyled(former) => Console.print("{former} is now PayPal")
  else => Console.print("nothing has changed")
}
```

A `Restyling` is the first of these that applies, and only the last changes the register. Print it after the new spelling, as you would an answer.

| Restyling | If | It has |
|-|-|-|
| `:no_such_member` | No member has the same small form | |
| `:blank` | The new spelling's key as typed is empty | |
| `:looks_like(collisions)` | It collides with other members | A `Collision` for each, oldest first |
| `:reserved(collision)` | It collides with a reserved name that the member doesn't already collide with | A `Collision` for the earliest of those |
| `:mixed(mixing)` | It mixes scripts | The unexpected characters, and their places |
| `:hides(hidden)` | It hides a character | The first such character, and its place |
| `:restyled(former)` | None of those applies | The spelling that the member had |

New capitals can make a new collision. "paypai" can be a member beside "PayPal", but can't then become "PayPaI".

### New rules
`moved_to` tries the members, oldest first, against those that it has kept so far, and ignores all reserved names. Its report has a `TurnedAway`, with the `name` and its `answer`, for each one that isn't kept. The reserved names carry over, and the names in the report are reserved after them, so that no stranger takes one.

### Saving and restoring
Save `members()` and `reserved()`, each in its order. To restore them, make a register, sign up the members, and only then reserve the names, since a reserved name may collide with a member.

A register that an earlier version saved may have members who are now refused, such as one whose name ends in a space. Report those and reserve their names, as a move does.

```stet
var register = Register.new(pairs, scripts), report = List<TurnedAway>()
for name in members {
  answer = register.sign_up(name)
  if answer is not :welcome { report.push(TurnedAway { name, answer }) }
}

for name in reserved { register.reserve(name) }
for member in report {
  register.reserve(member.name)
  Console.print("{member}")
}
```

If your rules have changed since, restore it under the new ones, which comes to the same as a move. So to keep the members who have a joiner, permit it before you restore.

### Limits
The examples here have the pairs "I" ~ "l", "l" ~ "1" and U+200B ~ "", where ~ joins the two sides of a pair.

**Some look-alikes get past a register.**
- Only a name's four forms are tried, and not every capitalization. "PayPaI", which ends in a capital i, is welcome beside "paypal", though not beside "PayPal".
- The same goes for a reserved name. With "paypal" reserved, "PayPaI" is welcome, so reserve each capitalization that matters, such as "PayPal".
- The first character is the one that's put in capitals, even if it's invisible or isn't a letter. So "PaypaI" is refused beside "paypal", but is welcome beside U+200B "paypal".
- A reserved name that hides a character doesn't protect the name that it shows as. Reserving "bob " leaves "bob" welcome, even when a move or a restore reserved it. If you mind that, reserve "bob" too.
- A dotless i with a dot above it passes for "i", so "adm" U+0131 U+0307 "n" is welcome beside "admin". Pairing "i" with U+0131 U+0307 catches it, but that's refused as expanding forever if you also have U+0131 ~ "i", as Unicode's list does.
- Swapping a look-alike into a name can change its key as typed if an accent's skeleton has something other than accents. With U+0301 ~ "'", "a'" U+0323 is welcome beside "a" U+0301 U+0323, since NFD puts U+0323 before the accent but not before the apostrophe. No other swap can.
- Collisions don't chain. "paypai" and "paypal" can both be members, though "paypa1" collides with each.
- Spaces inside a name all count, so `"anna  lee"`, with two, is welcome beside "anna lee".
- Some characters look blank but don't count as hidden, such as the empty braille pattern U+2800. Pair them with `""`, or refuse them yourself.

**Some members can't have the spelling that they want.**
- An impostor can keep a member from their own capitals. Once "PayPaI" has joined beside "paypal", the older member can't restyle to "PayPal". That's so even if they had that spelling before.
- A restyle can't always be undone. If "PayPal" is reserved after "PayPaI" has joined, and the member restyles to "paypai", they're refused their old spelling.
- Capitals follow no particular language, so Turkish and Greek members can't always use their own. Restyling "ılık" to "Ilık", "ismail" to "İsmail" or "οδός" to "ΟΔΟΣ" says that there's no such member.

**Two more things are yours to handle.**
- Two names can print alike in a message. Messages write anything but printable ASCII as a code point, and don't escape `<` or `"`. So a member named U+0430 and one named with the eight characters `<U+0430>` both give `is taken by "<U+0430>"`. To tell them apart, use the name in the answer and not its message.
- A name's length has no limit here, so set one. A collision can have a piece for each character of the two names, and a move reports every collision, so one very long member can make a move run out of memory.

## Tables and scripts
A register is built on these, which you can also use by themselves. A table doesn't change case or normalize.

| Call | What it does |
|-|-|
| `Table.new(pairs)` | Settles chains of pairs into one mapping, or says why it can't. |
| `table.skeleton(name)` | Returns the text that all names which look alike share. |
| `table.clashes(a, b)` | Says whether two names look alike. |
| `table.explain(a, b)` | Cuts a clash into its smallest matching pieces. It's none if there's no clash. |
| `Scripts.new(ranges, mixtures, neutral)` | Checks the ranges, mixtures and neutral scripts, and prepares them for lookups. |
| `scripts.is_mixed(name)` | Says whether a name has several scripts that no one mixture permits. |
| `scripts.mixing(name)` | Returns the expected scripts and each character outside them. It's none if the name isn't mixed. |
| `scripts.script_of(c)`, `scripts.scripts_in(name)` | Return the script of a character, or the scripts of a name. |

## Pairs
- A pair works both ways, and the order of the pairs makes no difference. Pair a character with `""` if it's invisible.
- Only your pairs count in a table. To see through capitals, use a register.
- To ignore how an accent was typed, use a register. With only a table, pass the pairs through `unicode.nfd`, and compare names by `unicode.nfd(table.skeleton(unicode.nfd(name)))`. Without the outer call, an invisible character between two accents can disguise a name. `clashes` and `explain` don't see that disguise.
  - Unlike a register's key, this is only sure where each accent is paired with nothing but `""` and accents of its own combining class, since NFD puts accents in order by class. U+0326 and U+0327 are of different classes. With those paired and U+200B invisible, "e" U+0327 U+0323 and "e" U+0323 U+200B U+0327 get different keys.
  - Under NFD, "í" ~ "i" is refused as expanding forever, since "í" is then "i" and an accent. To ignore that accent, pair it (U+0301) with `""`, which ignores it on every letter.
- Turn away a name whose skeleton is empty, as a register does. It has nothing visible, but it isn't mixed, and the first such name clashes with nobody. This only finds the characters that your pairs make invisible.
- A skeleton is for comparing and not for showing. If you store skeletons, make them again when the pairs change.

| A table is refused with | If | Such as |
|-|-|-|
| `:expands_forever` | A character leads to longer text that has it again | "m" ~ "rn" with "n" ~ "m" |
| `:conflict` | Two spellings are paired, but the characters in which they differ aren't | "m" ~ "rn" with "m" ~ "nn", but no "r" ~ "n" |
| `:too_long` | A character becomes more than `max_expansion` characters, which is 1,000 unless you pass another | 40 pairs that each double the last |

`:conflict(pair, texts)` has the pair at fault, and the text that each of its sides was reduced to, in the same order. For "m" ~ "rn" with "m" ~ "nn", those are `("m", "nn")` and `("rn", "nn")`.

## Scripts
- "Common" and "Inherited" go with every script, so give those to digits, punctuation and combining marks. To use other names, pass `neutral`.
- The characters in no range count as one more script, "Unknown". So cover all of each script that you expect, or "Anna" is mixed for want of a range with "A". If you normalize names, cover the marks that come off too, as U+3099 does from "だ".
- A mixture permits any of its scripts together, but two mixtures don't add up.

| `Scripts.new` refuses with | If |
|-|-|
| `:backward_range` | A range ends before it begins |
| `:two_scripts` | A character is in ranges of two scripts |
| `:no_such_script` | A mixture has a script that no range has, other than "Unknown" |
| `:no_such_neutral` | `neutral` has a script that no range has, other than "Common", "Inherited" or "Unknown" |

## What's proved
The proofs are about calls that return or are refused, and they take the claims of Stet's own libraries as given.

**The register**

These take a name's forms and keys, and the kinds of character that count as hidden, as the code defines them. They go by your pairs in NFD.
- No two members ever collide, and none is blank, is mixed or hides a character, whatever is done to the register.
- A name is welcome exactly when it isn't blank or mixed, hides no character, and collides with no member or reserved name.
- Any other answer is the first that applies. `:taken` gives a member with the same small form, `:looks_like` gives all the members that the name collides with and no others, `:reserved` gives a reserved name that it collides with, and `:hides` gives the first character at fault and its place in bytes. The pieces of each collision join up to its two forms.
- `find` and `remove` give the member with the same small form, and none if there's none.
- Signing up, removing, reserving and releasing add or take away just the one name, and change no rule. `members()` and `reserved()` list exactly the members and the reserved names.
- Restyling changes nobody's place in `members()`, no other member's spelling, no reserved name and no rule. If it isn't done, or the member has that spelling already, the register is exactly as it was.
- A restyle says `:no_such_member` exactly when `find` gives nobody. It's only refused for a reason that's true of the new spelling. If it's done, it gives back the old one.
- A restyle is never refused for a reserved name that the member already collides with.
- A new or moved register uses the scripts and pairs that you gave it. If it's refused for a conflict, the pair is one that you passed, the two texts differ, and your pairs lead from each side, in NFD, to its text.
- A move loses nobody: each old member is kept or is in the report, and nobody else is. The reserved names are then the old ones and those in the report.

**A table's skeletons**
- The skeleton of a skeleton is itself, and two names clash exactly when their skeletons are equal.
- Two names clash exactly when some chain of swaps, each of one side of a pair for the other, leads from one to the other. swaps.stet defines that from your pairs alone.
- A skeleton is the longest spelling of the name that has no invisible characters. Among those as long, it has the lowest code point at each place.
- The order of the pairs and of their sides changes no skeleton.
- Every clash has an explanation, and nothing else does. Its pieces join up to the two names, and both sides of each reduce to its skeleton.

**Building a table**
- It always ends. In a table that's accepted, no name clashes with itself plus visible text, so pairs that would expand forever are never accepted. No character is replaced by more than `max_expansion`.
- With a `max_expansion` of 1 or more, pairs are refused only if they can't be settled. That means that no mapping could give the clashes above, keep within `max_expansion` and delete only invisible characters, as NOTES.md defines those. So with such a limit, the order of the pairs doesn't decide whether they're accepted.
- In `:expands_forever`, your pairs lead from each character to visible text that has the next, and at least once to more than that. In `:too_long`, they lead from the character to more visible text than the limit. In `:conflict`, the pair is one of yours, the two texts differ, and your pairs lead from each side to its text.

**Scripts**
- Ranges, mixtures and neutral scripts are refused exactly when they have one of the four faults above, and the error names a real one. `:no_such_neutral` names the first such script in the list, and is only given if there's no other fault.
- Once they're accepted, each script in a mixture or in `neutral` is the script of some character, apart from the names that need no range.
- A character has the script of the range that you gave it. A name is flagged exactly when it's neither in one script nor within one mixture, leaving neutral characters aside.
- A mixed name's expected scripts are one script or part of one mixture. The name uses each of them, and no other script or mixture would leave fewer characters out.
- The characters pointed out are exactly those that are neither neutral nor expected. There's at least one, and each has its right script and place in bytes.

## What's checked on every call
The proofs above rest on these checks, of which the first two are in `Table.new`.
- The two sides of each of your pairs clash. Otherwise the table is refused as a conflict, and it's proved that this never happens to one that could be settled.
- Stet's `graph.dependency_order` makes no claims, so its answer is checked: an order has every character that's replaced, each after its parts, and a cycle is a real one. A wrong answer would panic.
- Where many reserved names collide with a member, `restyle` finds the one that's in the way by counting. It checks that the member doesn't already collide with that one, and would panic otherwise. That check is part of why a restyle is never refused for such a name.

## What's only tested
Tests cover the rest, and no proof does.

**The register**
- A name's four forms and their keys are compared with a slow model. No proof covers changing case or putting text in NFD, whether you do it or a register does.
- The same model checks every "oldest" and "earliest", which two forms explain a collision, who is kept by a move and the answers in its report, and the way to restore a register.
- It also checks that a restyle misses no reserved name that stands in the way, and gives the earliest.
- The proofs about swaps are for a table. That no swap changes a register's key, apart from the limit on accents, is tried on drawn pairs and names.
- The cuts between reordered accents are tried on all short names.
- Every character is tried against Unicode's lists of those that change direction, are control characters or are default ignorable, and every one that NFD leaves whole is tried as an accent. Which characters are invisible is compared with the slow model.
- Examples check which pairs a register refuses, and most of the limits above.

**Tables and scripts**
- A slow model checks exact skeletons and which error a table gets, on tables of up to seven letters. It checks that the pair in `:conflict` is at fault, which means that the table is sound once the blamed pairs are dropped, and none could be put back. It also checks that the conflict's texts are reduced all the way, to their skeletons in that sound table.
- Tables of 500 characters are tried against planted answers and faults.
- Examples check which pairs are accepted when `max_expansion` is 0.
- That an explanation's pieces are as small as possible is tried on all short names.
- The way to normalize names for a table that's shown above is tried inside its limit and outside it.
- Tests check that a mixture's fault is reported before a range's, how a tie between expected scripts is broken, and the order in which scripts are listed.

**The whole package**
- No test reaches one of the package's `panic` lines, which include the checks above.
- Examples check the wording of messages, and the demo.
- Speed is tested on large inputs. Unicode's decompositions, a range for every character, chains of 200,000 pairs, a pair of 50,000 characters and names of a million characters each take about a second or less. Signing up 200,000 names and removing them takes about a second, and so does restyling as many, or reserving and releasing as many that all collide. With 200,000 reserved names that collide with the member, a restyle takes 10 to 40 microseconds.

## Working on the package
Run `stet prove` for the proofs, and `stet test --scripts` for the tests. NOTES.md has the rules that a change must keep.

| Files | What they have |
|-|-|
| lookalike.stet, settling.stet, explaining.stet | They build a table, and explain its clashes. |
| scripts.stet, strays.stet | They find a name's scripts, and the characters that don't belong. |
| register.stet, restyling.stet | They have a register's calls. |
| refusals.stet, hiding.stet | They have the checks that a sign-up and a restyle share. |
| forms.stet, accents.stet, collisions.stet | They work out a name's forms and keys, and explain a collision. |
| roll.stet, reservations.stet, overlaps.stet, tally.stet | They store the names, and find them by key. |
| swaps.stet, places.stet, former_names.stet, proofs/ | They have terms for claims, and lemmas. None of that is compiled. |
| The .tests files beside those | They test a file's own subject, and can see what's private. |
| tests/ | It tests the package as a user sees it. The shared helpers are in sample.tests and pieces.tests. |
| test/ | Its scripts time the built package on large inputs. |
