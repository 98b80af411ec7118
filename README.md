# pairs

A water exchange clears each round as a pool, but the river register only accepts trades between one seller and one buyer. `pairs` turns the pooled results into such trades. It delivers as much as the links between zones allow, keeps the filings few, spends no limit on a detour or on equal trades that pass each other, and explains whatever is stranded.

    stet build
    tmp/main example/results.csv example/limits.csv --out tmp/trades.csv

That saves these trades:

    seller,seller_zone,buyer,buyer_zone,volume,route
    Alder Farms,Upper,Ferris Almonds,Lower,100,Upper > Junction > Lower
    Banksia Dairy,Upper,Hillview Citrus,Upper,45,Upper
    Coolabah Rice,Tributary,Gum Flat Olives,Lower,40,Tributary > Junction > Lower
    Coolabah Rice,Tributary,Ironbark Hay,Tributary,20,Tributary
    Dunn Orchards,Lower,Eastbank Vines,Lower,25.5,Lower

It also prints a report, which begins like this and ends with each link's use and each participant's paired and stranded volumes:

    Pooled 250.5, paired 230.5, stranded 20.
    5 trades to file, down from 7 in the first workable pairing.

    Stranded sales in Upper: 20
      165 was sold there and 45 was bought, and only 100 can leave.
      Upper > Junction is full at 100. Raising its limit would deliver more.
      Alder Farms: 20 of 120 is stranded.

The exit code is 0 if everything was paired, 1 if some volume is stranded (the trades are still saved), 2 for bad input, and 3 if the trades, the limits left or the report couldn't be written. If the report's reader stops early, as `head` does, the code may be 141, and the trades are still saved.

`--out` and `--limits-left` can't name the file that the report is going to, as in `--out x > x`. That's refused with the exit code 2, and nothing is saved. To get the trades and then the report in one file, use `--out /dev/stdout`.

## The input
Both files are CSV with a header row. Volumes are in any one unit, with up to six decimal places.

- **Results** have the columns `participant,zone,side,volume`, and a row for each participant. The side is `sold` or `bought`, and the two sides' totals must be equal.
- **Limits** have the columns `from,to,limit`, and a row for each one-way link. The limit is a volume, `0` if the link is closed, or `unlimited`. Water only moves between zones along these links. A trade may cross several, and counts against each. Trade within a zone has no limit.

A zone that no row of the limits names is taken for a typo, and the round is refused, unless that zone's own sales and purchases are equal. So a zone that really is cut off needs a closed link, such as `Island,Lower,0`. A typo goes unnoticed if its zone balances, or if it's in the limits and leaves no zone unnamed.

Zones are matched without regard to case, and each one that the limits name is written as they spell it, in the trades, the report and the limits left. A zone's name can't have `>` or `;` in it, though a participant's can.

No cell of the limits may have a line break in it, even in a column that's ignored. Two stray quotes, such as ditto marks (`"`) in two rows running, make one cell of all that's between them, which would lose a link. The results may have line breaks in columns that are ignored. **So a row that's lost that way from the results may go unnoticed,** if the pool still balances. **So may a file that's cut short,** as when `A,B,100` becomes `A,B,1`.

## Reading the trades
A route lists the zones that the water passes through, with ` > ` for each link. It has shares only when it has a `;`, and then each part ends with its share, as in `A > Zone (7) (3); A > C > Zone (7) (2)`. With no `;`, the whole volume takes that one way, and any brackets are part of a zone's name, as in `A > Zone (7)`.

Names are written exactly as they were given, since the register has to match them. **A spreadsheet may run a name such as `=1+1` as a formula,** so take care if you open the trades in one.

## Carrying limits over to the next round
If a limit lasts for several rounds, add `--limits-left FILE`. That saves each limit less what this round's trades send across its link, as a limits file for the next round. Here are two rounds in a row:

    tmp/main example/results.csv example/limits.csv --out tmp/trades1.csv --limits-left tmp/left.csv
    tmp/main example/next_results.csv tmp/left.csv --out tmp/trades2.csv --limits-left tmp/later.csv

The first uses 140 of the 150 from Junction to Lower, and all 100 from Upper to Junction. It leaves this in left.csv:

    from,to,limit
    Junction,Lower,10
    Tributary,Junction,unlimited
    Upper,Junction,0

The second has 25 to send from Tributary to Lower, so 10 is paired and 15 is stranded. It leaves this in later.csv:

    from,to,limit
    Junction,Lower,0
    Tributary,Junction,unlimited
    Upper,Junction,0

- The file has a row for each link, in the report's order and spelling, and none of your other columns. Trades the other way give nothing back.
- It's saved even if volume is stranded, with or without `--share`, and changes nothing in the trades or the report.
- An old file is replaced without asking, and a refused round leaves it as it was.
- **FILE can't be one of that run's inputs, its trades file or its report's file.** That's refused, with the exit code 2. So let two names take turns: a third round would read later.csv and save left.csv. Or copy FILE over your limits once the trades are filed. Either way, you can run a round again without its trades being taken off twice.
- It's saved after the trades and before the report. If it can't be, the exit code is 3, any old file stays whole, and there's no report. The message says that the trades are saved. **After a run that fails or is interrupted, FILE may still be an earlier round's,** so run that round again before the next. Don't let two runs save to the same names at once, or you may get one's trades and the other's limits left.

## Sharing stranded volume
By default, stranded volume isn't shared evenly. It tends to fall on the smallest participants. To share it by priority, and then pro rata, add `--share STEP`, where STEP is the register's smallest unit, such as `0.1`. Just as much is delivered.

**Sharing usually takes more filings,** since it gives a part to many who would have had nothing. One generated round of 100,000 participants with tight limits went from about 51,000 trades to about 94,000.

With `--share`:

- Each result, and each limit other than `unlimited`, must be a whole number of steps. Nothing is rounded.
- The results may have a column `priority`, with a whole number from 1 to 1000000000, or a blank. With no such column, all are blank. Without `--share`, it's ignored.
- The report says what the step was, and gives each participant's `Priority` and how much of their result was `Filled`, rounded down to a tenth of a percent.

### The rule, for participants
> When the river can't carry everything that was traded, the water is handed out one small step at a time, among the sellers and, separately, among the buyers, until no more can be delivered.
>
> You can take a step if you're still short, and the river could deliver it along with all that your side has been handed so far. For that, the other side counts at its full pooled results. Of those who can take a step, it goes to:
>
> 1. the earliest priority, where 1 is first and a blank comes after every number;
> 2. then whoever would have the smallest fraction of their pooled result, halfway through that step;
> 3. then the larger pooled result;
> 4. then whoever is listed first in the report.
>
> So if you have the same priority as someone behind the same full link, you both get the same fraction, to the nearest step, even in different zones. If a tighter link holds you back, you get what it allows, and the rest goes to others. Your trades add up to exactly what you were handed.
>
> For example, four buyers bought 100 between them, behind a link that can carry 70. The step is 0.5.
>
> | Buyer | Priority | Bought | Paired | Filled |
> |-|-:|-:|-:|-:|
> | Town | 1 | 30 | 30 | 100.0% |
> | Nuts | 2 | 20 | 13.5 | 67.5% |
> | Vines | 2 | 40 | 26.5 | 66.2% |
> | Hay | blank | 10 | 0 | 0.0% |
>
> Town is served first, in full. That leaves 40 for Nuts and Vines, who bought 60, so each gets two thirds, to the nearest step. Nothing is left for Hay.

To run that example:

    tmp/main example/shared/results.csv example/shared/limits.csv --out tmp/trades.csv --share 0.5

## How sure you can be
For every round that's accepted, it's **proved** that the search ends without crashing, given enough memory, and that its trades keep these rules:

- Each participant's paired and stranded volumes add up exactly to their pooled result, and neither is negative.
- Each trade is a positive volume from a seller to a buyer, along links in their permitted directions.
- Combined trades don't exceed any link's limit.
- No other set of trades that keeps those rules delivers more in this round.
- Nothing is stranded in a zone that the limits don't name.
- A seller and a buyer have at most one trade, and there are no more trades than in the first workable pairing.
- No two trades of the same volume, each with one route, cross between two zones in opposite directions, whether by one link or by several.
- No trade could be routed to use less of a limited link without using more of another, and no route comes to a zone twice.
- The step that takes out those crossings and detours changes nobody's paired volume, adds no filing and uses no more of any limited link.
- With `--share`, as much is delivered as without it.
- With `--share`, no step could be moved from one participant to another on the same side who has the better claim to it, however the trades were rearranged.
- With `--share`, every trade, and each part of its route, is a whole number of steps.

**Each round is settled by itself, and may still use more of a limit than it had to.** To save a filing, trades may cross links that local trades wouldn't need. Trades of different volumes may pass each other, and so may those with several routes. Nothing prefers one limited link to another. So a later round may have volume stranded that another pairing would have left room for. Unlimited links cost nothing, so a trade takes those even if that way is longer.

These are proved too:

- **The input.** Each row that's read becomes one participant or link, just as the row gives it. None is there twice. The pool balances, and so does each zone that no link names. With `--share`, the step and the priorities are the ones given, and each volume and limit is a whole number of steps.
- **The trades file** has just those trades, with their names, zones and exact volumes. Each route, read as "Reading the trades" says, gives just the links that its trade is counted against, in order, and the volume on each.
- **The limits left** have a row for each link. What's left and what the saved trades use add up exactly to the link's limit, and `unlimited` stays `unlimited`.
- **The next round** finds no mistake in the limits left, without `--share` or with the same step. It reads the same links between the same zones, with just what was left. It may still be refused for its results.
- **The order.** The trades are saved to `--out`, then the limits left to `--limits-left` if you ask for them, and then the report is printed. Nothing else is saved.
- **The report's** totals, its count of trades and the figures in its two tables are those of the saved trades.
- **The exit code** of a run that finishes is 0 if nothing is stranded, and otherwise 1.

These are **only tested**:

- Reading the files: splitting them into rows, finding each column by its heading, reading a number from its digits, which spellings count as one name, and that a zone is written as the limits spell it. Also that limits with a line break are refused, and that good input isn't refused, apart from the limits left.
- Writing the files: that the text reaches the disk, and that a failed save leaves the old file whole.
- That an output never replaces an input, the other output or the report's file. The check is proved to come before each save, but telling whether two paths lead to one file isn't proved.
- That no part of a route has a share of 0.
- That the shares are just what handing out a step at a time would give. They're compared with a slow model that does that, on small rounds.
- The rest of the report: its layout, the first pairing's count, the step, and the explanations of stranded volume. Also that making the report never crashes.
- The exit codes 2 and 3, and their messages.

One part of the explanations is **checked on every run**: that the links out of the zones with stranded sales account for all that's stranded. If that failed, the program would stop with the files saved and no report.

How few the filings are is **only tested** too. They equal the true minimum on 200 small rounds in one zone, and on 999 of 1,000 small rounds across zones and limits, where the minimum is of trades in whole units. The other one has one trade more. On 30 crowded rounds with full links, they're no more than in a pairing that the round was built around. On 15 larger rounds, the tests refuse any change that adds a filing.

The filings are few, but not always the fewest possible, since finding those is as hard as subset sum.

Nothing is proved about time. A round of 100,000 participants in 30 zones usually takes a few seconds, with or without `--share`, and whatever the step. Time grows with the number of zones and links. With a tight link between every two zones, that round took up to 15 seconds, and one in 100 zones took about 100. A round of 10,000 participants in 1,000 zones can take about half a minute, and sharing can make a river of that size take several times as long. Taking out crossings and detours usually adds little. With standard lots on a river of 1,000 zones, it added up to 2 seconds for 100,000 participants.

## The code
src/rules.stet states the rules, and src/settlement.stet applies them. `input` reads the round. If it's shared, `steps` counts it in steps, and `sharing` works out the shares (`ranking`), which are then paired like any other results. `pairing` finds the first pairing from a maximum flow (`river`, `flow`), and `filings` reduces it (`draft`, `offers`, `waiting`). `thrift` then takes out what spends limits for nothing (`detours`, `crossings`). `audit` adds up the result, `stranding` finds what to explain, and `register`, `limits_left` and `report` write it out. `ceiling` has the bound that shows a pairing to be the best, and the longer proofs are in src/proofs/.

A draft keeps the rules through any of its moves. So a new way to reduce the filings only has to prove that it picks waiting participants, and makes progress.
