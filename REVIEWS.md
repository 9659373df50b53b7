# Reviews

## 2027-01-07, after restyling was added
**No bug was found.**

### What was tried
All of it went through a separate program that added the package with `stet add`.
- README.md's three samples. They build, and the first prints what's shown.
- 6,000 runs of 500 steps, against a model that was written afresh in Python, with Python's own Unicode data. They mixed signing up, restyling, removing, reserving, releasing and moving. The names crowded onto a few keys, and had odd capitals, invisible characters and accents out of order. Every answer, list and report agreed, and each explanation's pieces joined up and looked alike.
- Signing up, asking, restyling and removing with each of the 15,284 characters of Unicode 14 that have a case or a decomposition. All agreed with the model.
- 200,000 small random tables, against a separate solver. The same ones were accepted, with the same skeletons.
- Times at 50,000 and 400,000: members, reserved names that collide with a member, names that long, and tables that are chains, stars, repeats and cycles. Each grew about in step with its input. Restyling took as long among 800,000 reserved names as among 100,000.

### For the owner to decide
The program does as README.md or NOTES.md says in each of these, but a user could be hurt. The worst comes first. The pairs and ranges are those of the restyling ticket's cases.
1. **An impostor can keep a member from their own capitals.** "paypal" joins, and then "PayPaI" (with a capital i) is welcome. The older member is now refused "PayPal", for looking like the impostor. It also works on a member who had that spelling: with "PayPal" and "paypai" as members, the first restyles to "paypal", the second to "PayPaI", and the first can't go back. Should a newcomer be compared with every capitalization?
2. **A reserved name has the same hole.** With "paypal" reserved, "PayPaI" is welcome. Each capitalization that matters has to be reserved by itself.
3. **One swap of an accent can get past a register.** With U+0326 ~ U+0327 paired too, "s" U+0323 U+0327 and "s" U+0323 U+0326 are both welcome. That's the known limit for accents of different classes. But it needs no invisible character, as README.md's example has, and `Register.new` accepts the pair without a word. Rule 3 in NOTES.md doesn't mention it. Should a register refuse such pairs?
4. **An invisible character that isn't paired gives a perfect copy.** "paypal" U+034F is welcome beside "paypal", since U+034F is in the range for combining marks and so isn't mixed. The demo has that range too. U+034F, U+200D and a space are each welcome as a whole name. Should README.md's sample and the demo pair U+034F with ""?
5. **An invisible first character turns off the first capital.** "PaypaI" is refused beside "paypal", but is welcome beside U+200B "paypal". With U+200B "mail" reserved, "MaiI" is welcome. Should the first visible character be the capital?
6. **A restyle can't always be undone** (the open question in NOTES.md). "PayPaI" joins, and "PayPal" is reserved. The member restyles to "paypai", and is then refused their old spelling.
7. **Turkish and Greek members can't use their own capitals.** Restyling "ılık" to "Ilık", "ismail" to "İsmail" or "οδός" to "ΟΔΟΣ" says that there's no such member.
8. **Reserved names that collide with a member and with one another take about 3 KB each.** 200,000 capitalizations of one name took 620 MB if it was a member's, and 160 MB if not.
