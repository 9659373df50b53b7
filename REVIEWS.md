# Reviews

## 2027-01-07, after restyling was added
**No bug was found.**

### What was tried
All of it went through a separate program that added the package with `stet add`.
- README.md's three samples. They build, and the first prints what's shown.
- 6,000 runs of 500 steps, against a model that was written afresh in Python, with Python's own Unicode data. They mixed signing up, restyling, removing, reserving, releasing and moving. The names crowded onto a few keys, and had odd capitals, invisible characters and accents out of order. Every answer, list and report agreed, and each explanation's pieces joined up and looked alike.
- Signing up, asking, restyling and removing with each of the 15,284 characters of Unicode 14 that have a case or a decomposition. All agreed with the model.
- 200,000 small random tables, against a separate solver. The same ones were accepted, with the same skeletons.
- Times at 50,000 and 400,000: members, reserved names that collide with a member, names that long, and tables that are chains, stars, repeats and cycles. Each grew about in step with its input. Restyling took as long among 800,000 reserved names as among 100,000.

### For the owner to decide
The program does as README.md or NOTES.md says in each of these, but a user could be hurt. The worst comes first. The pairs and ranges are those of the restyling ticket's cases.
1. **An impostor can keep a member from their own capitals.** "paypal" joins, and then "PayPaI" (with a capital i) is welcome. The older member is now refused "PayPal", for looking like the impostor. It also works on a member who had that spelling: with "PayPal" and "paypai" as members, the first restyles to "paypal", the second to "PayPaI", and the first can't go back. Should a newcomer be compared with every capitalization?
2. **A reserved name has the same hole.** With "paypal" reserved, "PayPaI" is welcome. Each capitalization that matters has to be reserved by itself.
3. **One swap of an accent can get past a register.** With U+0326 ~ U+0327 paired too, "s" U+0323 U+0327 and "s" U+0323 U+0326 are both welcome. That's the known limit for accents of different classes. But it needs no invisible character, as README.md's example has, and `Register.new` accepts the pair without a word. Rule 3 in NOTES.md doesn't mention it. Should a register refuse such pairs?
4. **An invisible character that isn't paired gives a perfect copy.** "paypal" U+034F is welcome beside "paypal", since U+034F is in the range for combining marks and so isn't mixed. The demo has that range too. U+034F, U+200D and a space are each welcome as a whole name. Should README.md's sample and the demo pair U+034F with ""?
5. **An invisible first character turns off the first capital.** "PaypaI" is refused beside "paypal", but is welcome beside U+200B "paypal". With U+200B "mail" reserved, "MaiI" is welcome. Should the first visible character be the capital?
6. **A restyle can't always be undone** (the open question in NOTES.md). "PayPaI" joins, and "PayPal" is reserved. The member restyles to "paypai", and is then refused their old spelling.
7. **Turkish and Greek members can't use their own capitals.** Restyling "ılık" to "Ilık", "ismail" to "İsmail" or "οδός" to "ΟΔΟΣ" says that there's no such member.
8. **Reserved names that collide with a member and with one another take about 3 KB each.** 200,000 capitalizations of one name took 620 MB if it was a member's, and 160 MB if not.

## 2027-01-07, a second look, where the first didn't go
**No bug was found.** The eight gaps above are still open.

### What was tried
All of it went through a separate program that added the package with `stet add`.
- Real data, from ICU 72: Unicode's 6,311 confusable pairs, its scripts and its invisible characters. With the 5,247 pairs that gap 9 leaves, a register caught all but 36 of 200,000 pairs of names that ICU calls confusable. Those 36 all had accents, and the eight shortest were gap 3, which the real list has in 55 of its pairs.
- 60,000 random sets of scripts, with odd ranges, mixtures and neutral lists, and 590,000 names. Faults, ties, places and the messages for mixed names agreed with a fresh Python model.
- 500,000 sign-ups under 6,250 odd tables, which paired accents with letters and with runs of accents. Every answer and message agreed with a model, and no piece could be cut smaller.
- Every character's NFD, combining order and capitals, against Node's Unicode 17. Each character's other cases found its member and restyled it, apart from "ı" (gap 7).
- A register that was copied, saved and restored, or moved to the same rules. In 400 runs, it answered the next 300 steps as the original did.
- Four tasks signing up look-alikes in one shared register, builds for JavaScript and WebAssembly, the demo, and the edges of `max_expansion`.
- 400,000 rounds of joining, restyling, reserving and leaving, with no growth in memory. A move of 400,000 sign-ups under the real pairs, and a run of 800,000 mixed accents, each took about as long per item as one an eighth of the size.

### For the owner to decide
README.md or NOTES.md allows each of these, but a user could be hurt. The numbers go on from those above, and the worst comes first.

9. **A register refuses Unicode's own list of confusables.** `Table.new` accepts it. `Register.new` gives a conflict, since "Ő" ~ "Ö" is "O" U+030B ~ "O" U+0308 in NFD. It names one pair at a time, and not as it was passed, and 16 have to go. Leaving out the 1,064 pairs whose first side changes in NFD works too. Should a register accept such pairs, or README.md say which to leave out?
10. **A name typed backward gives a perfect copy.** U+202E "lapyap" shows as "paypal", and is welcome beside it, with Unicode's scripts and with U+202E paired with "". So the advice for invisible characters doesn't help. Giving U+202E a script of its own gets the name refused as mixed, but README.md doesn't say so. Should a register refuse the characters that change direction?
11. **So does a space at either end.** With Unicode's pairs, scripts and invisible characters, "paypal ", " paypal" and "paypal" with a newline are all welcome beside "paypal". Pairing " " with "" stops the first two, but also ignores spaces inside names. Should README.md tell callers to trim?
12. **One padded name can make a move run out of memory.** With no pairs, sign up "x" followed by 20,000 of U+200B, and then 2,000 names that are "x" and 11 of U+200B or U+200C. That's about 130 KB of names. A move that pairs both characters with "", as one would to mend gap 4, took 10 seconds and 5.9 GB, since each of the 2,000 answers has a piece for every character of the long name. Should README.md tell callers to limit a name's length?
13. **A dotless i with a dot passes for "i".** "adm" U+0131 U+0307 "n" is welcome beside "admin" under Unicode's pairs. Pairing "i" with U+0131 U+0307 catches it, but is refused as expanding forever once U+0131 ~ "i" is there too. Should one table be able to have both?
14. **Two names can print alike in a message.** A member named with the eight characters `<U+0430>`, and one named with U+0430 itself, both give `is taken by "<U+0430>"`. A `"` in a name isn't escaped either. Should `<` and `"` be written as code points?

## Since those reviews
Gaps 3, 4, 10 and 11 are mended. For gap 9, a conflict now gives the pair as it was passed, and README.md says which pairs to leave out. For gap 12, README.md says that a name's length is the caller's to limit. The owner has decided that the others stay as they are.
