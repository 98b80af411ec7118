# pairs

A water exchange clears each round as a pool, but the river register only accepts trades between one seller and one buyer. `pairs` turns the pooled results into such trades. It delivers as much as the links between zones allow, keeps the filings few, and explains whatever is stranded.

    stet build
    tmp/main example/results.csv example/limits.csv --out tmp/trades.csv

That saves these trades:

    seller,seller_zone,buyer,buyer_zone,volume,route
    Alder Farms,Upper,Ferris Almonds,Lower,100,Upper > Junction > Lower
    Banksia Dairy,Upper,Hillview Citrus,Upper,45,Upper
    Coolabah Rice,Tributary,Gum Flat Olives,Lower,40,Tributary > Junction > Lower
    Coolabah Rice,Tributary,Ironbark Hay,Tributary,20,Tributary
    Dunn Orchards,Lower,Eastbank Vines,Lower,25.5,Lower

It also prints a report, which begins like this and ends with each link's use and each participant's paired and stranded volumes:

    Pooled 250.5, paired 230.5, stranded 20.
    5 trades to file, down from 7 in the first workable pairing.

    Stranded sales in Upper: 20
      165 was sold there and 45 was bought, and only 100 can leave.
      Upper > Junction is full at 100. Raising its limit would deliver more.
      Alder Farms: 20 of 120 is stranded.

The exit code is 0 if everything was paired, 1 if some volume is stranded (the trades are still saved), 2 for bad input, and 3 if the trades or the report couldn't be written.

## The input
Both files are CSV with a header row. Volumes are in any one unit, with up to six decimal places.

- **Results** have the columns `participant,zone,side,volume`, and a row for each participant. The side is `sold` or `bought`, and the two sides' totals must be equal.
- **Limits** have the columns `from,to,limit`, and a row for each one-way link. The limit is a volume, `0` if the link is closed, or `unlimited`. Water only moves between zones along these links. A trade may cross several, and counts against each. Trade within a zone has no limit.

## How sure you can be
The search for trades isn't proved. Its answer is **checked on every run**, and if the check failed the program would stop without saving anything. It's **proved** that trades which pass the check keep these rules:

- Each participant's paired and stranded volumes add up exactly to their pooled result, and neither is negative.
- Each trade is a positive volume from a seller to a buyer, along links in their permitted directions.
- Combined trades don't exceed any link's limit.
- No other set of trades that keeps those rules delivers more.

It's also proved that reducing the filings never gives more trades than the first pairing had.

These are **only tested**: that the search always passes the check, reading the files, writing the trades and the report, the explanations, that a pair is filed only once, and that a failed save leaves the old trades file whole.

The filings are few, but not always the fewest possible, since finding those is as hard as subset sum. A round of 100,000 participants in 30 zones takes a few seconds. Time grows with the size of the river, and 10,000 participants in 1,000 zones take about half a minute.

## The code
src/rules.stet states the rules, and src/settlement.stet applies them. `pairing` finds the first pairing from a maximum flow (`river`, `flow`), and `filings` reduces it (`draft`, `waiting`). `audit` and `ceiling` check the result, and `stranding` finds what to explain.
