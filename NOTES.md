# Notes

## Rules that must always hold
1. My paired and stranded volumes add up exactly to my pooled result, and neither is negative.
2. Every trade is a positive volume from someone who sold to someone who bought, and those two have no other trade.
3. No trade uses a forbidden direction.
4. Combined trades never exceed a link's limit.
5. Volume is stranded only when no rearrangement of pairs could deliver more, so as much is delivered with `--share` as without it.
6. No volume is ever stranded in a zone that my limits don't name.
7. Every round that's accepted gets its trades.
8. Reducing the filings never costs any volume, and never adds a filing.
9. No two trades of the same volume, each with one route, cross between two zones in opposite directions, whether by one link or by several, and even by unlimited ones.
10. No trade could be routed to use less of a limited link without using more of another.
11. A route in the trades file can be read in only one way, which gives the links that its water really crosses and the volume on each.
12. With `--share`, no step could be moved from one participant to another on the same side who has the better claim to it.
13. With `--share`, every trade, and each part of its route, is a whole number of steps.
14. With `--limits-left`, what's left of each link's limit and what the saved trades use add up exactly to that limit.
15. The file of limits left is always accepted as a limits file, with the same zones and links.
16. A run that fails leaves no partial file of trades or of limits left.
17. No run overwrites its inputs, and a run that ends with 0 or 1 never saves over its own report.

## Other rules

### Reading the files
- Participants, zones and column headings are matched without regard to case or surrounding spaces. Blank rows are ignored, even above the header.
- A file with two columns for one heading that's read is refused. So is a row that isn't blank and has more or fewer cells than the header.
- Limits with a line break (CR or LF) in any cell are refused, even in the header, in a column that's ignored or in a row that's otherwise blank. The message gives the line where that row begins. The results may have line breaks in columns that are ignored.
- A name that's blank or has a control character is refused. A zone's name may have brackets, and characters that only look like `>` or `;`. A participant's name may have any of these.
- A repeated participant is refused, so someone with accounts in two zones needs a name for each. A blank limit, a repeated link and a link from a zone to itself are refused too.
- `sell` and `buy` are accepted for `sold` and `bought`. A result of 0 is accepted, and gets no trade.
- A number may have an exponent, as in `1.2E+3`, but no commas. A volume is never rounded: one with more than six decimal places is refused, and so is a round whose sales and purchases together exceed about 9 trillion.
- STEP is a volume above 0. `priority` is only read with `--share`, and with no such column, all are blank. A priority is written like any other number, so `2.0` and `1E3` are accepted. A bad priority is refused even beside a result of 0, and so is a row that has a priority and nothing else.
- A zone that the limits never name has to balance by itself, if only at 0, even when the limits have only a header. It then trades within itself. Otherwise nothing guesses at what was meant: the refusal gives the line and the spelling of the first row in the file that's in such a zone.
- A bad STEP is reported first, then any mistake in the files, with a zone that the limits never name as the last of those, and then an output that would overwrite something.

### Pairing
- A limit of 0 closes that link alone, and a way round it may be used. A zone with no participants is a junction. To keep trades from passing through a zone, give its sellers and its buyers a zone each, with a link from the first to the second.
- Trades in opposite directions don't offset each other, and give nothing back to the limits left.
- Nothing prefers one limited link to another. Unlimited links cost nothing, so a trade takes those even if that way is longer.
- Three or more equal trades that only go round in a circle together may stay.
- With `--share`, the first workable pairing that the report counts already gives everyone their share, and reducing the filings changes no share.
- The same rows give the same trades, in whatever order they come.

### Writing the outputs
- Trades are listed by seller and then by buyer.
- With `--share`, the report says what the step was, and gives each participant's `Priority` and how much of their result was `Filled`, rounded down to a tenth of a percent.
- The limits left have a row for each link, in the report's order, and none of my other columns. `unlimited` stays `unlimited`. They're saved even if volume is stranded, and change nothing in the trades or the report.
- If the limits spell a zone in several ways, it's written throughout as in the first link that the report lists for it. A zone that they don't name is written as its first participant in the report spells it.
- An output replaces any old file, unless a path, a hard link or a symbolic link leads it to an input, to the other output or to the file that the report is going to, as in `--out x > x`. Then the round is refused. A refused round prints no report, and neither it nor one whose trades can't be saved changes any file. The two files are each saved whole, but not as a pair. So if the limits left can't be saved, or only turn out to be in the way once the trades exist, the trades stay, there's no report, and the run says so and exits with 3.
- The report always goes to standard output. Both options may name one pipe or terminal, which is written in turn. So are `/dev/stdout`, `/dev/stderr`, `/dev/fd/N`, `/proc/self/fd/N` and a symbolic link straight to one of those, even if they lead to the report's file. So with `--out /dev/stdout`, the report follows the trades. If the report's reader stops early, as `head` does, the exit code may be 141, and the trades are still saved.
