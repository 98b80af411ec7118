# pairs

A water exchange clears each round as a pool, but the river register only accepts trades between one seller and one buyer. `pairs` turns the pooled results into such trades. It delivers as much as the links between zones allow, keeps the filings few, and explains whatever is stranded.

## Pairing a round
Build the program, and give it a round's results, the river's limits and a file for the trades:

    stet build
    tmp/main example/results.csv example/limits.csv --out tmp/trades.csv

That saves these trades:

    seller,seller_zone,buyer,buyer_zone,volume,route
    Alder Farms,Upper,Ferris Almonds,Lower,100,Upper > Junction > Lower
    Banksia Dairy,Upper,Hillview Citrus,Upper,45,Upper
    Coolabah Rice,Tributary,Gum Flat Olives,Lower,40,Tributary > Junction > Lower
    Coolabah Rice,Tributary,Ironbark Hay,Tributary,20,Tributary
    Dunn Orchards,Lower,Eastbank Vines,Lower,25.5,Lower

It also prints a report, which begins like this and ends with each link's use and each participant's paired and stranded volumes:

    Pooled 250.5, paired 230.5, stranded 20.
    5 trades to file, down from 7 in the first workable pairing.

    Stranded sales in Upper: 20
      165 was sold there and 45 was bought, and only 100 can leave.
      Upper > Junction is full at 100. Raising its limit would deliver more.
      Alder Farms: 20 of 120 is stranded.

The exit code is 0 if everything was paired, and 1 if some volume is stranded, as it is here. The trades are saved either way. It's 2 for bad input, or for an output that would overwrite a file that the run needs, and 3 if something couldn't be written.

### The input
Both files are CSV with a header row, and any other columns are ignored. Volumes are in any one unit, with up to six decimal places.

- **Results** have the columns `participant,zone,side,volume`, and a row for each participant. The side is `sold` or `bought`, and the two sides' totals must be equal.
- **Limits** have the columns `from,to,limit`, and a row for each one-way link. The limit is a volume, `0` if the link is closed, or `unlimited`. Water only moves between zones along these links. A trade may cross several, and counts against each. Trade within a zone has no limit.

Zones are matched without regard to case, and are written as the limits spell them. A zone's name can't have `>` or `;` in it. A zone that the limits never name is taken for a typo and refused, unless its own sales and purchases are equal. So a zone that really is cut off needs a closed link, such as `Island,Lower,0`.

**Some mistakes can go unnoticed.** A mistyped zone passes if it balances, or if it's in the limits and leaves no zone unnamed. A file may be cut short, so that `A,B,100` reads as `A,B,1`. Two stray quotes, such as ditto marks, make one cell of the rows between them. The limits are refused for that, but the results may lose a row if the pool still balances.

### Reading the trades
A route lists the zones that the water passes through, with ` > ` for each link. It has shares only when it has a `;`, and then each part ends with its share, as in `A > Zone (7) (3); A > C > Zone (7) (2)`. With no `;`, the whole volume takes that one way, and any brackets are part of a zone's name, as in `A > Zone (7)`.

Names are written exactly as they were given, since the register has to match them. **A spreadsheet may run a name such as `=1+1` as a formula,** so take care if you open the trades in one.

## Carrying limits over to the next round
If a limit lasts for several rounds, add `--limits-left FILE`. That saves each limit less what this round's trades send across its link, as a limits file for the next round. Here are two rounds in a row:

    tmp/main example/results.csv example/limits.csv --out tmp/trades1.csv --limits-left tmp/left.csv
    tmp/main example/next_results.csv tmp/left.csv --out tmp/trades2.csv --limits-left tmp/later.csv

The first uses 140 of the 150 from Junction to Lower, and all 100 from Upper to Junction. It leaves this in left.csv:

    from,to,limit
    Junction,Lower,10
    Tributary,Junction,unlimited
    Upper,Junction,0

The second has 25 to send from Tributary to Lower, so 10 is paired and 15 is stranded.

- **FILE can't be one of that run's inputs or other outputs.** Let two names take turns, or copy FILE over your limits once the trades are filed. Any other old file is replaced without asking.
- **After a run that fails or is interrupted, FILE may still be an earlier round's,** so run that round again before the next.
- **Don't let two runs save to the same names at once,** or you may get one's trades and the other's limits left.
- **A round may use more of a limit than it had to,** and so strand volume in a later round. To save a filing, trades may cross links that local trades wouldn't need. Trades may also pass each other if they have different volumes or several routes.

## Sharing stranded volume
By default, stranded volume falls on whoever it takes to keep the filings few, who tend to be the smallest participants. To share it by priority, and then pro rata, add `--share STEP`, where STEP is the register's smallest unit, such as `0.1`. Each result and each limit must then be a whole number of steps. The results may have a column `priority`, with a blank or a whole number from 1 to 1000000000.

**Sharing usually takes more filings,** since it gives a part to many who would have had nothing. One generated round of 100,000 participants with tight limits went from about 51,000 trades to about 94,000.

### The rule, for participants
> When the river can't carry everything that was traded, the water is handed out one small step at a time, among the sellers and, separately, among the buyers, until no more can be delivered.
>
> You can take a step if you're still short, and the river could deliver it along with all that your side has been handed so far. For that, the other side counts at its full pooled results. Of those who can take a step, it goes to:
>
> 1. the earliest priority, where 1 is first and a blank comes after every number;
> 2. then whoever would have the smallest fraction of their pooled result, halfway through that step;
> 3. then the larger pooled result;
> 4. then whoever is listed first in the report.
>
> So if you have the same priority as someone behind the same full link, you both get the same fraction, to the nearest step, even in different zones. If a tighter link holds you back, you get what it allows, and the rest goes to others. Your trades add up to exactly what you were handed.
>
> For example, four buyers bought 100 between them, behind a link that can carry 70. The step is 0.5.
>
> | Buyer | Priority | Bought | Paired | Filled |
> |-|-:|-:|-:|-:|
> | Town | 1 | 30 | 30 | 100.0% |
> | Nuts | 2 | 20 | 13.5 | 67.5% |
> | Vines | 2 | 40 | 26.5 | 66.2% |
> | Hay | blank | 10 | 0 | 0.0% |
>
> Town is served first, in full. That leaves 40 for Nuts and Vines, who bought 60, so each gets two thirds, to the nearest step. Nothing is left for Hay.

To run that example:

    tmp/main example/shared/results.csv example/shared/limits.csv --out tmp/trades.csv --share 0.5

## What is proved, and what is only tested
For every round that's accepted, it's **proved** that the search ends without crashing, given enough memory, and that its trades keep these rules:

- Each participant's paired and stranded volumes add up exactly to their pooled result, and neither is negative.
- Each trade is a positive volume from a seller to a buyer, along links in their permitted directions, and combined trades don't exceed any limit.
- No other such trades could deliver more, and nothing is stranded in a zone that the limits don't name.
- A seller and a buyer have at most one trade, and there are no more trades than in the first workable pairing.
- No two trades of the same volume, each with one route, cross between two zones in opposite directions. No trade could be routed to use less of a limited link without using more of another, and no route comes to a zone twice. Taking out such waste changes nobody's paired volume, adds no filing and uses no more of any limit.
- With `--share`, just as much is delivered, and every part of every trade is a whole number of steps. No step could be moved to someone on the same side who has the better claim to it.

These are **proved** too:

- Each row that's read becomes one participant or link, just as the row gives it, and none is there twice. The pool balances.
- The trades file has just those trades, and each route reads back as the links that its trade is counted against.
- What's left of each limit and what the saved trades use add up exactly to that limit. The next round reads those limits back with no mistake, if it has the same step or none.
- The trades are saved first, then any limits left, and then the report is printed. Nothing else is saved.
- The report's totals, its count of trades and its two tables' figures are those of the saved trades. A run that finishes exits with 0 if nothing is stranded, and otherwise with 1.

These are **only tested**:

- Files are split into rows and columns correctly, numbers and spellings are read correctly, and good input isn't refused.
- The saved text reaches the disk, and a failed save leaves the old file whole.
- An output never replaces an input, the other output or the report's file. The check is proved to come before each save, but telling whether two paths lead to one file isn't proved.
- The shares are just what handing out a step at a time would give, and no part of a route has a share of 0.
- The rest of the report is right, including its explanations, and making it never crashes. The exit codes 2 and 3 come with the right messages.
- The filings are few. They aren't always the fewest possible, since finding those is as hard as subset sum, but they equal the true minimum for trades in whole units on 1,199 of 1,200 small test rounds.

One thing is **checked on every run**: the links out of the zones with stranded sales must account for all that's stranded. If they didn't, the program would stop with the files saved and no report.

## How long it takes
Nothing is proved about time, and these are examples, not ceilings. A round of 100,000 participants in 30 zones usually takes a few seconds. With a tight link between every two zones, such rounds have taken 7, 18 and 41 seconds, and one in 100 zones took about 100. Rounds of 10,000 participants in 1,000 zones have taken from half a minute to over 100 seconds, and sharing can make those several times as slow.

## The code
NOTES.md lists the rules that must always hold, and the finer points. src/rules.stet states the rules for the proofs, and the longer proofs are in the folders named proofs/.

1. `input` reads the round, with the modules in src/input/, and `overwrite` checks that no save would lose a file.
2. `settlement` pairs it. If it's shared, `steps` and `sharing` first work out the shares. `pairing` finds a first pairing from a maximum flow (`river`, `flow`), `filings` reduces it (`draft`), and `thrift` takes out its waste (`detours`, `crossings`).
3. `register` and `limits_left` write the two files through `csv_table`, and `report` explains what `stranding` finds.

A module's tests are beside it. src/main.tests and src/command/ test the whole command, and the scripts in test/ try the built program. To check everything, run `stet prove --thorough` and then `stet test --thorough --scripts`.
