# Reviews

## 2027-01-09, at 084540c
I found one bug, which shows in two ways. None of the rules in NOTES.md was broken.

### Bug: a route uses up a link's limit for nothing, which strands a later round's volume
Limits last for a season, so what a route wastes is lost to later rounds. NOTES.md puts fewer filings before shorter routes, but these detours save no filing and deliver nothing more. The same trades fit without them. No written rule forbids this, but I can't see an owner wanting it, and nothing warns of it. It's rare in small rounds: about 27 of 206,000 random ones with 3 to 7 zones showed one of these two forms.

Run each with `results.csv limits.csv --out trades.csv --limits-left left.csv`.

**(a) A trade takes a limited detour, beside a direct link that's unlimited.**

    participant,zone,side,volume        from,to,limit
    Eve,E,sold,5                        A,C,8
    Fay,F,sold,6                        A,D,10
    Ann,A,sold,20                       C,D,unlimited
    Di,D,bought,12                      D,E,unlimited
    Ed,E,bought,19                      F,D,2
                                        F,E,unlimited

- Right: Fay's 6 to Ed all goes `F > E`, which has no limit, and left.csv has `F,D,2`. A next round of `Fay,F,sold,2` and `Di,D,bought,2` is then paired in full.
- Seen: `Fay,F,Ed,E,6,F > E (4); F > D > E (2)`, and left.csv has `F,D,0`. That next round prints `Pooled 2, paired 0, stranded 2.` With `--share 1`, the first round wastes 1 in the same way.

**(b) One trade sends its water both ways between two zones, and is charged for both.**

    participant,zone,side,volume        from,to,limit
    Ann,A,sold,7                        A,B,4
    Fay,F,sold,16                       A,G,10
    Gil,G,bought,23                     B,A,5
                                        B,C,6
                                        C,G,9
                                        E,A,6
                                        F,B,7
                                        F,E,7

- Right: Fay's 9 to Gil needs nothing of `A > B`, as in `F > B > A > G (1); F > B > C > G (6); F > E > A > G (2)`. That leaves `A,B,4` and `B,A,4`, and uses every other link just as much. A next round of `Ann,A,sold,4` and `Bo,B,bought,4` is then paired in full.
- Seen: `F > B > A > G (3); F > B > C > G (4); F > E > A > B > C > G (2)`, which leaves `A,B,2` and `B,A,2`. That next round prints `Pooled 4, paired 2, stranded 2.`

### For the owner to decide
Each of these is deliberate or already known, but could hurt.

1. **Should saving a filing be allowed to spend the season's limits?** That rule is older than `--limits-left`. In A, Ann sold 10, and others bought 6 and 4. In B, Bo bought 10, and others sold 6 and 4. Each direction has a limit of 10. Four local trades would use no link. The program files three, and leaves both limits at 0. Three random rounds of 200 participants, on a two-way river of five zones, used 4 to 10 times as much of the limits as delivery needed, for about 135 filings in place of 199.
2. **Should `--limits-left` update the limits in place?** It's refused, though you use the same file names every week (the open question in NOTES.md). With two names taking turns, a failed or refused round leaves a file that's two rounds old. Nothing in that file shows its age, so using it could take trades over a limit.
3. **Should two runs be kept from saving to the same two names at once?** With two different rounds started together, 131 of 200 tries ended with one run's trades beside the other's limits left, with no warning.
4. **Should `--share` say when it finds no `priority` column?** With the heading `Priorty`, buyers of priority 1 and 2 who each bought 10 got 5 and 4 of a link's 9, and not 9 and 0. The only sign is a `-` in the report's Priority column.
5. **Is a minute or two acceptable for a large river with many links?** With 100,000 participants and a tight link between every two zones, 30 zones took up to 15 s, 50 took 25 s, and 100 took 99 s. The last took 1.3 s with `--share`. I don't count it as a bug, since I doubt that a real river has 9,900 links.

The gaps that you've already accepted are as README.md says: a typo passes if its zone balances or if it's in the limits, and `=1+1` is written as given.

### What else I tried, and found right
- About 119,000 random rounds of up to 14 participants and 9 zones, half with `--share`, against a separate model. It checked the most deliverable, the limits left, each share a step at a time, each "Raising its limit" line, and that no route repeats a zone or has a share of 0. Zones had names such as `Zone (7)`, `a,b`, `unlimited` and `水`.
- About 45 larger rounds on chains, stars, trees and fully linked rivers, with up to 100,000 participants or 1,000 zones, for time and crashes.
- Byte-order marks, CR and CRLF, stray and unclosed quotes, Latin-1, empty files, two files joined, odd numbers, and the largest volumes and limits.
- Outputs that are an input, each other, a folder, a device or standard output; limits from a pipe; a full or closed standard output; and a save that fails part of the way, which left the old file whole.

## 2027-01-09, second review, at 161110f
I found one new bug. The bug and the five questions above are still open, since no code has changed.

### Bug: sellers and buyers are paired across links for nothing, which strands a later round's volume
Two trades of equal volume pass each other in opposite directions. With their buyers swapped, there'd be as many filings, everyone would be paired for the same volume, and less of the season's limits would be spent. NOTES.md lets a trade cross zones to save a filing, but these save none. No written rule forbids it, so calling it a bug is my judgment. It isn't the bug above, since every route here is the only one there is.

Run each with `results.csv limits.csv --out trades.csv --limits-left left.csv`. Both go the same way with `--share 1`.

**(a) Two zones swap the same volume.**

    participant,zone,side,volume        from,to,limit
    Ann,A,sold,20                       A,B,30
    Cy,A,bought,10                      B,A,30
    Di,A,bought,20
    Abe,B,sold,30
    Bo,B,bought,20

- Right: three trades, Ann to Di and Abe to Bo at home, and Abe's other 10 to Cy. That leaves `A,B,30` and `B,A,20`. A next round of `Abe,B,sold,20` and `Di,A,bought,20` is then paired in full. The program gives just those trades if Di is renamed Al.
- Seen: three trades, with `Abe,B,Di,A,20,B > A` and `Ann,A,Bo,B,20,A > B`, which leave `A,B,10` and `B,A,0`. That next round prints `Pooled 20, paired 0, stranded 20.`

**(b) A seller is sent away from an exact match at home, and a seller from elsewhere takes it.**

    participant,zone,side,volume        from,to,limit
    Ann,A,sold,30                       A,B,30
    Al,A,bought,30                      B,A,30
    Ben,B,sold,30                       B,C,30
    Bev,B,sold,20
    Bo,B,bought,20
    Cy,C,bought,30

- Right: three trades, Ann to Al, Ben to Cy and Bev to Bo, which leave `A,B,30` and `B,A,30`. A next round of `Ann,A,sold,30` and `Bo,B,bought,30` is then paired in full. The program gives just those trades if both of those links are closed.
- Seen: three trades, with `Ann,A,Cy,C,30,A > B > C` and `Ben,B,Al,A,30,B > A`, which leave every limit at 0. That next round prints `Pooled 30, paired 0, stranded 30.`

**It's common when people trade in standard lots.** I tried random rounds on a two-way chain of five zones, with loose limits and lots of 5, 10, 20, 25, 50 or 100. Then I swapped the buyers of equal trades, wherever that used less of some link and no more of any.

| Participants | Rounds with such a swap | Limits used | After the swaps |
|-:|-:|-:|-:|
| 20 | 341 of 500 | 270,285 | 228,035 |
| 50 | 294 of 300 | 369,870 | 260,860 |
| 200 | 100 of 100 | 360,685 | 210,015 |

So with 200 participants, 42% of what was used saved no filing. With any whole volume from 1 to 200, it was 6%. That much of the cost in question 1 can be had back, however it's answered.

### For the owner to decide
6. **Should a zone be spelled as the limits spell it?** With the limit `Upper,Lower,9`, the one row `Aaron,UPPER,sold,0` turned Ann's trade into `Ann,UPPER,Bo,Lower,5,UPPER > Lower`, though her own row said `Upper`. left.csv had `UPPER` too. NOTES.md allows it, but the register may have to match zones exactly.
7. **Is it all right that `--share` can be far from pro rata when many results are only a step or so?** Big bought 100 and forty others bought 1 each, behind a link of 90, with a step of 1. The forty got 100% and Big got 50, where pro rata is 64. That's the ticket's rule, but participants may not expect it from "the same fraction, to the nearest step".
8. **Should a tie for a full link go by name, without `--share`?** Two sellers of 10 share a link of 10. Abe gets it all ahead of Max, and Max ahead of Zed, so the same one loses every such week.
9. **Should the report name every link that's in the way?** With 10 to send from A to D, and `A > B`, `B > C` and `C > D` all at 0, its explanations name only the first and the last. Raising both delivers nothing. They read just the same if there's no link from B to C at all.
10. **Should a cell with a line break be refused, even in a column that's ignored?** In limits typed by hand, with a ditto mark (`"`) as the `note` of two rows running, the second row is read as part of the first one's note. That's valid CSV, but its link was dropped from the round and from left.csv, with no warning. Nor is there a warning for a limits file that's cut short in its last number, so that `A,B,100` reads as `A,B,1`.

### What else I tried, and found right
- 16,000 small rounds, half with `--share`, for the explanations' totals, lists of links and stranded participants, and for shuffled rows and volumes a million times smaller.
- 4,000 rounds built from a known pairing. All were paired in full, at worst with 38% more filings than that pairing, which README.md allows.
- 3,000 files of 2 to 30 separate rivers, against each river alone. The volume delivered was the same, and so was each share with `--share`. The filings rose by under 1% in all.
- 700 rounds of up to 10,000 participants and 200 zones, on rings, grids, ladders and other rivers, with one giant seller, very uneven volumes or nearly all priorities different. The slowest took 5 s.
- 240 runs sent one of four signals, many of them during a save. Each output was always the old file or the new one, whole. A hidden, partial `.trades.csv.….saving~` can stay until the next run clears it.
- Outputs through linked folders, `..`, loops of links, a named pipe, an appended standard output, and long or non-UTF-8 names. A replaced file keeps its permissions. Also swapped inputs, and the program's output piped into itself.
- Invisible, accented and Persian names, a row of totals, semicolons, line numbers after a cell of several lines, extreme exponents, and the largest step.
