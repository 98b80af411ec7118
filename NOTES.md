# Notes

## Open questions about the spec
- Do two equal trades "cross between the same two zones" if no single link joins those zones, as with `A > B` and `B > C > A`? I took it that they do, since swapping their buyers saves limits just the same. Three or more equal trades that only go round in a circle together are left as they are.

## Rules that must always hold
1. My paired and stranded volumes add up exactly to my pooled result, and neither is negative.
2. Every trade is a positive volume from someone who sold to someone who bought.
3. No trade uses a forbidden direction.
4. Combined trades never exceed a link's limit.
5. Volume is stranded only when no rearrangement of pairs could deliver more.
6. Reducing the filings never costs any volume, and never adds a filing.
7. A run that fails leaves no partial file of trades or of limits left, and no run overwrites its inputs.
8. A seller and a buyer have at most one trade.
9. Every round that's accepted gets its trades.
10. No volume is ever stranded in a zone that my limits don't name.
11. A route in the trades file can be read in only one way, which gives the links that its water really crosses and the volume on each.
12. Sharing never costs volume: as much is delivered with `--share` as without it.
13. With `--share`, no step could be moved from one participant to another on the same side who has the better claim to it.
14. With `--share`, every trade, and each part of its route, is a whole number of steps.
15. With `--limits-left`, what's left of each link's limit and what the saved trades use add up exactly to that limit.
16. The file of limits left is always accepted as a limits file, with the same zones and links.
17. No two trades of the same volume, each with one route, cross between two zones in opposite directions.
18. No trade could be routed to use less of a limited link without using more of another.
19. A run that ends with 0 or 1 never saves over its own report.

## Other rules
- A trade may pass through other zones, and counts against each link that it crosses. A limit of 0 closes that link alone, and a way round it may be used. To keep trades from passing through a zone, give its sellers and its buyers a zone each, with a link from the first to the second.
- Trades in opposite directions don't offset each other.
- Without `--share`, stranded volume falls on whoever it takes to keep the filings few.
- With `--share STEP`, each participant is paired for what they'd get if their side's water were handed out a step at a time, with the other side at its full pooled results. Of those who could take a step, it goes to the earliest priority, then the smallest (handed so far + half a step) ÷ pooled result, then the larger pooled result, and then whoever is listed first in the report.
- With `--share`, the first workable pairing that the report counts already gives everyone their share, and reducing the filings changes no share.
- STEP is a volume above 0. A result or a limit that isn't a whole number of steps is refused, and a bad STEP is reported ahead of any mistake in the files.
- A priority is a whole number from 1 to 1000000000, written like any other number, so `2.0` and `1E3` are accepted. A blank comes after every number. A bad one is refused even beside a result of 0.
- `priority` is only read with `--share`. Then two such columns are refused, and so is a row that has a priority and nothing else.
- A pool that doesn't balance is refused.
- A repeated participant is refused, so someone with accounts in two zones needs a name for each.
- Names are written exactly as given, even `=1+1`, since the register has to match them.
- Participants, zones and column headings are matched without regard to case or surrounding spaces. Other columns are ignored, and so are blank rows, even above the header.
- A file with two columns for one heading that's needed is refused. So is a row that isn't blank and has more or fewer cells than the header.
- Limits with a line break (CR or LF) in any cell are refused, even in the header, in a column that's ignored or in a row that's otherwise blank. The message gives the line where that row begins.
- `sell` and `buy` are accepted for `sold` and `bought`.
- A result of 0 is accepted, and gets no trade.
- A number may have an exponent, as in `1.2E+3`, but no commas.
- A volume is never rounded. One with more than six decimal places is refused, and so is a round whose sales and purchases together exceed about 9 trillion.
- A blank limit, a repeated link, a link from a zone to itself, and a name that's blank or has a control character are refused.
- A zone's name with `>` or `;` anywhere in it is refused, in either file. Brackets are allowed, and so are other characters that only look like those two. A participant's name may have any of these.
- A round is refused if it has a zone that no row of the limits names, and whose own sales and purchases differ, even if the limits have only a header. A link names the zones at both its ends, even if it's closed. Nothing guesses at what was meant.
- That refusal gives the line and the spelling of the zone's first row, and of several such zones, the one that comes first in the file. Any other mistake in either file is reported ahead of it.
- A zone that the limits never name is accepted if it balances by itself, even at 0, and only trades within itself. A zone with no participants is a junction.
- A refused round prints no report, and leaves any old trades file, and any old file of limits left, as it was.
- If a trade's water takes several routes, the route column gives each one's share, as in `A > B (3); A > C > B (2)`.
- Saving a filing may spend limits, so a trade may cross zones although its seller had a local buyer.
- Keeping rules 17 and 18 changes nobody's paired volume, adds no filing and uses no more of any limited link. Rule 17 holds on unlimited links too.
- The same rows give the same trades, in whatever order they come. Trades are listed by seller and then by buyer.
- If the limits spell a zone in several ways, it's written throughout as in the first link that the report lists for it. A zone that they don't name is written as its first participant in the report spells it.
- An existing trades file is replaced, unless it's one of the inputs or the report's file.
- An existing file at `--limits-left` is replaced, unless it's one of the inputs, the trades file or the report's file. Then the round is refused, after any mistake in the files, and nothing is saved. Where that only shows once the trades are saved, as with a symbolic link to a trades file that didn't exist yet, the trades stay and the exit code is 3.
- The limits left are saved after the trades, so if the trades can't be saved, neither are they. The two files are each saved whole, but not as a pair: a run that's killed between them leaves the new trades beside the old file.
- The report always goes to standard output, so with `--out /dev/stdout` it follows the trades, and with `--limits-left /dev/stdout` the limits left. Both options may name one pipe or terminal.
- An output is refused if any path, hard link or symbolic link leads it to the file that the report is going to, after any mistake in the files. The exceptions are `/dev/stdout`, `/dev/stderr`, `/dev/fd/N`, `/proc/self/fd/N` and a symbolic link straight to one of those, which are written in turn.
