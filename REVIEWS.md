# Reviews

## 2027-01-09, at 084540c
I found one bug, which shows in two ways. None of the rules in NOTES.md was broken.

### Bug: a route uses up a link's limit for nothing, which strands a later round's volume
Limits last for a season, so what a route wastes is lost to later rounds. NOTES.md puts fewer filings before shorter routes, but these detours save no filing and deliver nothing more. The same trades fit without them. No written rule forbids this, but I can't see an owner wanting it, and nothing warns of it. It's rare in small rounds: about 27 of 206,000 random ones with 3 to 7 zones showed one of these two forms.

Run each with `results.csv limits.csv --out trades.csv --limits-left left.csv`.

**(a) A trade takes a limited detour, beside a direct link that's unlimited.**

    participant,zone,side,volume        from,to,limit
    Eve,E,sold,5                        A,C,8
    Fay,F,sold,6                        A,D,10
    Ann,A,sold,20                       C,D,unlimited
    Di,D,bought,12                      D,E,unlimited
    Ed,E,bought,19                      F,D,2
                                        F,E,unlimited

- Right: Fay's 6 to Ed all goes `F > E`, which has no limit, and left.csv has `F,D,2`. A next round of `Fay,F,sold,2` and `Di,D,bought,2` is then paired in full.
- Seen: `Fay,F,Ed,E,6,F > E (4); F > D > E (2)`, and left.csv has `F,D,0`. That next round prints `Pooled 2, paired 0, stranded 2.` With `--share 1`, the first round wastes 1 in the same way.

**(b) One trade sends its water both ways between two zones, and is charged for both.**

    participant,zone,side,volume        from,to,limit
    Ann,A,sold,7                        A,B,4
    Fay,F,sold,16                       A,G,10
    Gil,G,bought,23                     B,A,5
                                        B,C,6
                                        C,G,9
                                        E,A,6
                                        F,B,7
                                        F,E,7

- Right: Fay's 9 to Gil needs nothing of `A > B`, as in `F > B > A > G (1); F > B > C > G (6); F > E > A > G (2)`. That leaves `A,B,4` and `B,A,4`, and uses every other link just as much. A next round of `Ann,A,sold,4` and `Bo,B,bought,4` is then paired in full.
- Seen: `F > B > A > G (3); F > B > C > G (4); F > E > A > B > C > G (2)`, which leaves `A,B,2` and `B,A,2`. That next round prints `Pooled 4, paired 2, stranded 2.`

### For the owner to decide
Each of these is deliberate or already known, but could hurt.

1. **Should saving a filing be allowed to spend the season's limits?** That rule is older than `--limits-left`. In A, Ann sold 10, and others bought 6 and 4. In B, Bo bought 10, and others sold 6 and 4. Each direction has a limit of 10. Four local trades would use no link. The program files three, and leaves both limits at 0. Three random rounds of 200 participants, on a two-way river of five zones, used 4 to 10 times as much of the limits as delivery needed, for about 135 filings in place of 199.
2. **Should `--limits-left` update the limits in place?** It's refused, though you use the same file names every week (the open question in NOTES.md). With two names taking turns, a failed or refused round leaves a file that's two rounds old. Nothing in that file shows its age, so using it could take trades over a limit.
3. **Should two runs be kept from saving to the same two names at once?** With two different rounds started together, 131 of 200 tries ended with one run's trades beside the other's limits left, with no warning.
4. **Should `--share` say when it finds no `priority` column?** With the heading `Priorty`, buyers of priority 1 and 2 who each bought 10 got 5 and 4 of a link's 9, and not 9 and 0. The only sign is a `-` in the report's Priority column.
5. **Is a minute or two acceptable for a large river with many links?** With 100,000 participants and a tight link between every two zones, 30 zones took up to 15 s, 50 took 25 s, and 100 took 99 s. The last took 1.3 s with `--share`. I don't count it as a bug, since I doubt that a real river has 9,900 links.

The gaps that you've already accepted are as README.md says: a typo passes if its zone balances or if it's in the limits, and `=1+1` is written as given.

### What else I tried, and found right
- About 119,000 random rounds of up to 14 participants and 9 zones, half with `--share`, against a separate model. It checked the most deliverable, the limits left, each share a step at a time, each "Raising its limit" line, and that no route repeats a zone or has a share of 0. Zones had names such as `Zone (7)`, `a,b`, `unlimited` and `水`.
- About 45 larger rounds on chains, stars, trees and fully linked rivers, with up to 100,000 participants or 1,000 zones, for time and crashes.
- Byte-order marks, CR and CRLF, stray and unclosed quotes, Latin-1, empty files, two files joined, odd numbers, and the largest volumes and limits.
- Outputs that are an input, each other, a folder, a device or standard output; limits from a pipe; a full or closed standard output; and a save that fails part of the way, which left the old file whole.
