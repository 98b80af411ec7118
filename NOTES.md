# Notes

## Open questions about the spec
- **May a trade pass through other zones?** We say yes. With links from A to B and from B to C, a seller in A can deliver to C, and the trade counts against both links. That's how a choke that several zones share works. It also means that closing a link from A to C doesn't stop A from delivering to C by way of B. To keep trades from passing through a zone, give its sellers and its buyers a zone each, with a link from the first to the second.
- **Who bears stranded volume?** Whoever it takes to keep the filings few, which at a full link tends to be the smallest sellers and buyers. It isn't shared pro rata, so one seller may be paired in full while a neighbor sells nothing. If the exchange's rules share it out, scale the results before the run.
- **Do trades in opposite directions offset each other?** We say no. The register may approve them in any order, so each direction has its own limit.
- **What if the pool's sales and purchases differ?** We refuse the round. A cleared pool balances, so a row is probably missing or mistyped, and the difference isn't a limit's doing.
- **Can someone have two results in a round?** No. A repeated name is refused, so someone with accounts in two zones needs a name for each.
- **May a zone's name contain ` > ` or `; `?** We accept it. The route column uses both as separators, so a route through such a zone can be read in more than one way, even as crossing a closed link. A name that ends like `Zone (7)` can also be mistaken for a share. If the register parses routes, those names should be refused.
- **Should a zone that the limits never mention be refused?** We accept it, as a zone that only trades within itself. So a misspelled zone, even by a doubled or invisible space, strands its volume with "No link leads out" and exit code 1, and the other trades are still saved.
- **Will the trades file be opened in a spreadsheet?** We assume that a program reads it, and write names as they were given. A spreadsheet would run a name such as `=1+1` as a formula. If participants choose their own names, those should be marked or refused.

## Rules that must always hold
1. My paired and stranded volumes add up exactly to my pooled result, and neither is negative.
2. Every trade is a positive volume from someone who sold to someone who bought.
3. No trade uses a forbidden direction.
4. Combined trades never exceed a link's limit.
5. Volume is stranded only when no rearrangement of pairs could deliver more.
6. Reducing the filings never costs any volume, and never adds a filing.
7. A run that fails leaves no partial trades file, and no run overwrites its inputs.
8. A seller and a buyer have at most one trade.
9. Every round that's accepted gets its trades.

## Other rules
- Participants, zones and column headings are matched without regard to case or surrounding spaces. Other columns are ignored, and so are blank rows, even above the header.
- A file with two columns for one heading that's needed is refused. So is a row that isn't blank and has more or fewer cells than the header.
- `sell` and `buy` are accepted for `sold` and `bought`.
- A result of 0 is accepted, and gets no trade.
- A number may have an exponent, as in `1.2E+3`, but no commas.
- A volume is never rounded. One with more than six decimal places is refused, and so is a round whose sales and purchases together exceed about 9 trillion.
- A blank limit, a repeated link, a link from a zone to itself, and a name that's blank or has a control character are refused.
- A zone may appear in only one of the files. With no links it can only trade within itself, and with no participants it's a junction.
- If a trade's water takes several routes, the route column gives each one's share, as in `A > B (3); A > C > B (2)`.
- Fewer filings come before shorter routes, so a trade may cross zones although its seller had a local buyer.
- The same rows give the same trades, in whatever order they come. Trades are listed by seller and then by buyer.
- A zone that's spelled in several ways is written in one of them throughout.
- An existing trades file is replaced, unless it's one of the inputs.
- The report always goes to standard output, so with `--out /dev/stdout` it follows the trades.
