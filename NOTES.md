# Notes

## Open questions
- Should a reserved name that hides a character also protect the name that it shows as? When a move or a restore turns away "bob ", that's reserved, but it doesn't collide with "bob", so a stranger can still take "bob". For now that's welcome, as rule 12 says, and a caller who minds can reserve "bob" too.

## Rules that must always hold
1. The skeleton of a skeleton is itself.
2. Two names clash exactly when their skeletons are equal.
3. Nobody gets past the check by swapping a look-alike into a name, however long the chain of swaps. In a register, a swap never changes a name's key as typed, apart from one limit: an accent whose skeleton has something other than accents.
4. Nobody's name clashes with another unless my pairs lead from one to the other.
5. A table that would expand forever is refused, and one that could be settled within `max_expansion` isn't, unless that would hide a character that isn't invisible by the rule below.
6. An explanation accounts for all of both names, in order, and the two sides of each piece look alike.
7. A name in one script, or in a permitted mixture, is never flagged as mixed, and every other name is.
8. The two texts in a conflict differ, and my pairs lead from each side to its text. A register gives the pair as I passed it, and there it's my pairs in NFD that lead from each side in NFD.
9. The same pairs give the same skeletons in every version, since people have stored them.
10. A neutral list is refused exactly when it has a script that isn't "Common", "Inherited" or "Unknown" and that none of my ranges has, unless something else is refused first.
11. No two members of a register ever collide, and none is blank, is mixed or hides a character, whatever is done to the register.
12. A name is welcome exactly when it isn't blank or mixed, hides no character, and collides with no member or reserved name.
13. A register changes no answer of a table or of scripts. Its capitals and its NFD are its own.
14. Signing up, finding, removing, restyling, reserving and releasing don't slow down as a register grows.
15. Restyling changes nobody's place, no other member's spelling, and no reserved name.
16. When a restyle isn't done, the register is exactly as it was.
17. A reserved name that a member already collides with doesn't stand in the way of their restyling, and restyling never makes them collide with another. One that only the new spelling collides with refuses it. "Already collides" goes by the member's present spelling.

## Other rules
- A character's skeleton is its longest spelling, written with the lowest code point of each group of look-alikes.
- A table compares the text that it's given, and doesn't normalize it. So the two ways to type "é" differ, unless the caller normalizes or pairs them.
- A character that's paired with only invisible ones is invisible too. Longer text that's paired with "" is a conflict, unless all but one of its characters are invisible already.
- A character that only a longer chain of swaps deletes isn't invisible. So "aa" ~ "" with "aaa" ~ "" is a conflict, and "_" ~ "__" with "__" ~ "" expands forever. Pairing the character with "" mends both.
- A table with several faults is refused for a cycle first, then for being too long by each character's first spelling, and then for a conflict. A cycle that passes through a pair of two long spellings, as in "a" ~ "bc" with "bc" ~ "ax", is reported as a conflict.
- A conflict's texts are its pair's sides, reduced by each character's first spelling. Its message gives them only if either differs from its side.
- A character that stands for itself doesn't count against `max_expansion`, so 0 permits invisible characters and no other replacement.
- An invisible character is a piece of its own in an explanation, unless it's inside a spelling. If both names go on with the same character after a piece, that's the next piece, even if it's invisible.
- A mixed name is expected to be in the script or mixture that covers most of its characters. A tie goes to a single script, and then to the first in the name or in the list of mixtures.
- Of several faults in the scripts, a mixture's is reported first, then a range's, and then the neutral list's.
- Ranges of one script may overlap. A mixture may name "Unknown". Scripts' names are compared exactly.
- If several pairs are the same in NFD, a register's conflict gives the first. Its other refusals of pairs give their characters in NFD.
- A name's capitals are Unicode's full uppercase, in no particular language. That goes for its first capital too, so "ǆ" begins as "Ǆ" and not "ǅ". The first character counts even if it's invisible or isn't a letter.
- Only the form as typed decides whether a name is blank. If another form's key is empty, it looks like any other form with an empty key.
- Where accents have to be put in order, the pieces are still as small as they can be, so an accent that's already in its place is a piece of its own. Each piece's `skeleton` then has each run of accents sorted by class, as in NFD, and then by code point.
- A name that's released and reserved again is the latest. A member who's turned away by a move, and whose name was reserved already, keeps that place in the list.
- Rule 11 holds for restyling too, so a new spelling that's blank, is mixed, hides a character or collides with another member is refused.
- A member who restyles away from a reserved name can't restyle back, by rule 17.
- The demo answers "has nothing visible" to a blank name.
- Messages write anything but printable ASCII as a code point, such as `<U+0430>`.
