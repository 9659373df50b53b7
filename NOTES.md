# Notes

## Rules that must always hold
1. The skeleton of a skeleton is itself.
2. Two names clash exactly when their skeletons are equal, and that's exactly when my pairs lead from one to the other, however long the chain of swaps.
3. The same pairs give the same skeletons in every version, since people have stored them.
4. A table that would expand forever is refused. One that could be settled within `max_expansion` isn't, unless that would delete a character that isn't invisible by the rule below.
5. The two texts in a conflict differ, and my pairs lead from each side to its text. A register gives the pair as I passed it, and there it's my pairs in NFD that lead from each side in NFD.
6. An explanation accounts for all of both names, in order, and the two sides of each piece look alike.
7. A name in one script, or in a permitted mixture, is never flagged as mixed, and every other name is.
8. A neutral list is refused exactly when it has a script that isn't "Common", "Inherited" or "Unknown" and that none of my ranges has, unless something else is refused first.
9. In a register, swapping a look-alike into a name never changes its key as typed, apart from one limit: an accent whose skeleton has something other than accents.
10. No two members of a register ever collide, and none is blank, is mixed or hides a character, whatever is done to the register.
11. A name is welcome exactly when it isn't blank or mixed, hides no character, and collides with no member or reserved name.
12. A restyle changes one member's spelling and nothing else, not even their place, and one that isn't done leaves the register exactly as it was. It never makes the member collide with a reserved name that their present spelling doesn't, and one that their present spelling does collide with never stands in the way.
13. Signing up, finding, removing, restyling, reserving and releasing don't slow down as a register grows.

## Other rules
- A character is invisible if it's the only one in a pair, apart from others that are invisible already. Any other text that's paired with "" is a conflict, even if a longer chain of swaps deletes it. So "aa" ~ "" with "aaa" ~ "" is a conflict, and "_" ~ "__" with "__" ~ "" expands forever. Pairing the character with "" mends both.
- A table with several faults is refused for a cycle first, then for being too long by each character's first spelling, and then for a conflict. A cycle that passes through a pair of two long spellings, as in "a" ~ "bc" with "bc" ~ "ax", is reported as a conflict.
- A conflict's texts are its pair's sides, reduced by each character's first spelling. Its message gives them only if either differs from its side.
- If several pairs are the same in NFD, a register's conflict gives the first. Its other refusals of pairs give their characters in NFD.
- A character that stands for itself doesn't count against `max_expansion`, so 0 permits invisible characters and no other replacement.
- An invisible character is a piece of its own in an explanation, unless it's inside a spelling. If both names go on with the same character after a piece, that's the next piece, even if it's invisible.
- Where accents have to be put in order, the pieces are still as small as they can be, so an accent that's already in its place is a piece of its own. Each piece's `skeleton` then has each run of accents sorted by class, as in NFD, and then by code point.
- If several scripts or mixtures cover as much of a mixed name, a single script is the one that's expected, and then the first in the name or in the list of mixtures.
- Ranges of one script may overlap. Scripts' names are compared exactly.
- A name's capitals are Unicode's full uppercase. That goes for its first capital too, so "ǆ" begins as "Ǆ" and not "ǅ".
- A form with an empty key looks like any other form with an empty key, even in a name that isn't blank.
- A name that's released and reserved again is the latest. A member who's turned away by a move, and whose name was reserved already, keeps that place in the list.
- A blank name is told that it "has nothing visible", in the demo too.
