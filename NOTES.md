# Notes

## Open questions about the spec
- **May a trade pass through other zones?** We say yes. With links from A to B and from B to C, a seller in A can deliver to C, and the trade counts against both links. That's how a choke that several zones share works. To keep trades from passing through a zone, give its sellers and its buyers a zone each, with a link from the first to the second.
- **Who bears stranded volume?** Whoever it takes to keep the filings few. It isn't shared pro rata, so one seller may be paired in full while a neighbor sells nothing. If the exchange's rules share it out, scale the results before the run.
- **Do trades in opposite directions offset each other?** We say no. The register may approve them in any order, so each direction has its own limit.
- **What if the pool's sales and purchases differ?** We refuse the round. A cleared pool balances, so a row is probably missing or mistyped, and the difference isn't a limit's doing.
- **Can someone have two results in a round?** No. A repeated name is refused, so someone with accounts in two zones needs a name for each.

## Rules that must always hold
1. My paired and stranded volumes add up exactly to my pooled result, and neither is negative.
2. Every trade is a positive volume from someone who sold to someone who bought.
3. No trade uses a forbidden direction.
4. Combined trades never exceed a link's limit.
5. Volume is stranded only when no rearrangement of pairs could deliver more.
6. Reducing the filings never costs any volume, and never adds a filing.
7. A run that fails leaves no partial trades file, and no run overwrites its inputs.
