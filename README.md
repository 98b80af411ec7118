# pairs

A water exchange clears each round as a pool, but the river register only accepts trades between one seller and one buyer. `pairs` turns the pooled results into such trades. It delivers as much as the links between zones allow, keeps the filings few, and explains whatever is stranded.

    stet build
    tmp/main example/results.csv example/limits.csv --out tmp/trades.csv

That saves these trades:

    seller,seller_zone,buyer,buyer_zone,volume,route
    Alder Farms,Upper,Ferris Almonds,Lower,100,Upper > Junction > Lower
    Banksia Dairy,Upper,Hillview Citrus,Upper,45,Upper
    Coolabah Rice,Tributary,Gum Flat Olives,Lower,40,Tributary > Junction > Lower
    Coolabah Rice,Tributary,Ironbark Hay,Tributary,20,Tributary
    Dunn Orchards,Lower,Eastbank Vines,Lower,25.5,Lower

It also prints a report, which begins like this and ends with each link's use and each participant's paired and stranded volumes:

    Pooled 250.5, paired 230.5, stranded 20.
    5 trades to file, down from 7 in the first workable pairing.

    Stranded sales in Upper: 20
      165 was sold there and 45 was bought, and only 100 can leave.
      Upper > Junction is full at 100. Raising its limit would deliver more.
      Alder Farms: 20 of 120 is stranded.

The exit code is 0 if everything was paired, 1 if some volume is stranded (the trades are still saved), 2 for bad input, and 3 if the trades or the report couldn't be written. If the report's reader stops early, as `head` does, the code may be 141, and the trades are still saved.

## The input
Both files are CSV with a header row. Volumes are in any one unit, with up to six decimal places.

- **Results** have the columns `participant,zone,side,volume`, and a row for each participant. The side is `sold` or `bought`, and the two sides' totals must be equal.
- **Limits** have the columns `from,to,limit`, and a row for each one-way link. The limit is a volume, `0` if the link is closed, or `unlimited`. Water only moves between zones along these links. A trade may cross several, and counts against each. Trade within a zone has no limit.

A zone that no row of the limits names is taken for a typo, and the round is refused, unless that zone's own sales and purchases are equal. So a zone that really is cut off needs a closed link, such as `Island,Lower,0`. A typo goes unnoticed if its zone balances, or if it's in the limits and leaves no zone unnamed.

A zone's name can't have `>` or `;` in it, though a participant's can.

## Reading the trades
A route lists the zones that the water passes through, with ` > ` for each link. It has shares only when it has a `;`, and then each part ends with its share, as in `A > Zone (7) (3); A > C > Zone (7) (2)`. With no `;`, the whole volume takes that one way, and any brackets are part of a zone's name, as in `A > Zone (7)`.

Names are written exactly as they were given, since the register has to match them. **A spreadsheet may run a name such as `=1+1` as a formula,** so take care if you open the trades in one.

Stranded volume isn't shared evenly. It tends to fall on the smallest participants.

## How sure you can be
It's **proved**, for every round that's accepted, that the search ends without crashing and that its trades keep these rules:

- Each participant's paired and stranded volumes add up exactly to their pooled result, and neither is negative.
- Each trade is a positive volume from a seller to a buyer, along links in their permitted directions.
- Combined trades don't exceed any link's limit.
- No other set of trades that keeps those rules delivers more.
- Nothing is stranded in a zone that the limits don't name.
- A seller and a buyer have at most one trade, and there are no more trades than the first pairing had.

That supposes that there's enough memory, and says nothing of how long it takes. The proofs go on in both directions:

| It's proved that | Where that stops, and what's only tested |
|-|-|
| The round has one participant or link for each row that was read, with that row's name, zones, side and volume or limit. No participant, zone or link is there twice, and the pool balances, as does each zone that no link names. | Splitting the files into rows, finding each column by its heading, reading a number from its digits, which spellings count as one name, and that good input isn't refused. |
| The only text that's saved is a CSV file that reads back as those trades, with each one's names, zones, exact volume and routes. It's saved to `--out`, after finding that this isn't an input. | The few lines that hand the text to the disk, and that a failed save leaves the old file whole. |
| No zone's name has `>` or `;` in it. Each saved route, read as "Reading the trades" says, gives just the links that its trade is counted against, in order, and the volume on each. | That no part of a route has a share of 0. |
| The report is about the trades that were saved. Its first line's totals, its count of trades, and the figures in its two tables are those trades' own. | Laying out the tables, printing the first pairing's count, and that making the report never crashes. |
| A run that finishes has the code 0 if nothing is stranded, and otherwise 1. | The codes 2 and 3, and their messages. |

The explanations of stranded volume aren't proved. It's **checked on every run** that the zones where sales are stranded can let out no more than the trades deliver. If that failed, the program would stop with the trades saved and no report. Each explanation's zones, figures and advice are **only tested**.

How few the filings are is **only tested** too. They equal the true minimum on 200 small rounds in one zone, and on 999 of 1,000 small rounds across zones and limits, where the minimum is of trades in whole units. The other one has one trade more. On 30 crowded rounds with full links, they're no more than in a pairing that the round was built around. On 15 larger rounds, the tests refuse any change that adds a filing.

The filings are few, but not always the fewest possible, since finding those is as hard as subset sum. A round of 100,000 participants in 30 zones takes a few seconds. Time grows with the size of the river, and 10,000 participants in 1,000 zones take about half a minute.

## The code
src/rules.stet states the rules, and src/settlement.stet applies them. `input` reads the round. `pairing` finds the first pairing from a maximum flow (`river`, `flow`), and `filings` reduces it (`draft`, `offers`, `waiting`). `audit` adds up the result, `stranding` finds what to explain, and `register` and `report` write it out. `ceiling` has the bound that shows a pairing to be the best, and the longer proofs are in src/proofs/.

A draft keeps the rules through any of its moves. So a new way to reduce the filings only has to prove that it picks waiting participants, and makes progress.
