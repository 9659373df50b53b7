# Notes

## Open questions
- **What should happen to two long spellings that only look like each other?** With "m" ~ "rn" and "m" ~ "nn", "rn" and "nn" need one skeleton. A skeleton is made a character at a time, so that would make "r" clash with "n", which nobody asked for. Such a table is refused, with the pair at fault, until the user adds "r" ~ "n" or drops a pair. The error names one pair, and not the spelling that it disagrees with, which can be hard to find in a large table.
- **Should names be normalized first?** The spec has the user supply every look-alike, so the package has no Unicode data of its own. Case and the two ways to type "é" count as differences unless the caller normalizes names or pairs them. That's easy to get wrong, and NFD can turn good pairs into refused ones: "í" ~ "i" then expands forever. The alternative is an option that has the package normalize.
- **Should characters in no range be one script?** They are, so a name that mixes two scripts which both have no ranges isn't flagged. The alternative is to flag every name that has such a character.
- **Should a misspelled neutral script be refused?** It isn't, since the default names two that the ranges needn't have. So `neutral: ["Comon"]` silently flags every name with a letter and a digit. The alternative is to check any list but the default, as mixtures are checked.
- **Should a character be invisible if only a longer chain of swaps deletes it?** It isn't, so some tables that could be settled are refused: "aa" ~ "" with "aaa" ~ "" as a conflict, and "_" ~ "__" with "__" ~ "" as expanding forever. Pairing the character with "" mends both.
- **Should a name with nothing visible be flagged?** It isn't. Its skeleton is "", so the first such name clashes with nobody, and callers have to refuse it themselves.

## Rules that must always hold
1. The skeleton of a skeleton is itself.
2. Two names clash exactly when their skeletons are equal.
3. Nobody gets past the check by swapping a look-alike into a name, however long the chain of swaps.
4. Nobody's name clashes with another unless my pairs lead from one to the other.
5. A table that would expand forever is refused, and one that could be settled within `max_expansion` isn't, unless that would hide a character that isn't invisible by the rule below.
6. An explanation accounts for all of both names, in order, and the two sides of each piece look alike.
7. A name in one script, or in a permitted mixture, is never flagged as mixed, and every other name is.

## Other rules
- A character's skeleton is its longest spelling, written with the lowest code point of each group of look-alikes. Users store skeletons, so changing this choice would break their data.
- A character that's paired with only invisible ones is invisible too. Longer text that's paired with "" is a conflict, unless all but one of its characters are invisible already.
- A table with several faults is refused for a cycle first, then for being too long by each character's first spelling, and then for a conflict. A cycle that passes through a pair of two long spellings, as in "a" ~ "bc" with "bc" ~ "ax", is reported as a conflict.
- A character that stands for itself doesn't count against `max_expansion`, so 0 permits invisible characters and no other replacement.
- An invisible character is a piece of its own in an explanation, unless it's inside a spelling. If both names go on with the same character after a piece, that's the next piece, even if it's invisible.
- A mixed name is expected to be in the script or mixture that covers most of its characters. A tie goes to a single script, and then to the first in the name or in the list of mixtures.
- Ranges of one script may overlap. A mixture may name "Unknown". Scripts' names are compared exactly.
- Messages write anything but printable ASCII as a code point, such as `<U+0430>`.
