# Reviews

## 2027-01-09, of 45d9935

Six bugs, each seen on the page. All the inputs below are for the sample valley, with the Usual assumptions. `\t` is a tab and `\n` a line break.

### What I tried

- Odd labels and dates, pasted and opened tables, and an export read back in.
- Replacing the labels and then Undo, two tabs, full storage, 300 random steps on the page, and 10,000 landmarks. No work was lost without a warning.
- 1,500 labels built from a known spot by a separate program, mostly at the limit of their clauses, with namesakes, on the date line, up to 78° of latitude and with 2 to 6 decimals. Each of the 1,157 circles held its spot, and the other labels were Ambiguous.
- 7,500 generated labels with rewordings and place cells, against landmarks at the poles and on opposite sides of the Earth. None panicked.

### Bugs, worst first

**1. If a pasted heading has a line break or a quote, ditto marks run rows together and wordings lose their quotes.** A spreadsheet copies any two-line heading in this way.
- Input, pasted as labels: `No\t"Date\ncollected"\tLocality\n1\t1887\tAshcombe\n2\t"\tFernley\n3\t"\tBlackmere`
- Right: three labels, or a refusal, as with a one-line heading. README.md says that ditto marks that could run rows together are refused.
- Seen: no warning, and "Add 2 labels". Specimen 3 is gone. Specimen 2, from Fernley, is exported with the wording "Blackmere" and placed there, within 357 m. A heading such as `Height (")` does the same, and so does pasted text with commas, such as `No,Date,Locality\n1,1887,Ashcombe\n2,",Fernley\n3,",Blackmere`.
- Under those two-line headings, the row `1\t1887\t"Cold Ford"` is exported without its quotes. With one-line headings it keeps them, as SPEC.md asks.
- Landmarks too: `name\tkind\tlatitude\tlongitude\t"radius\n(m)"\nAshby\tvillage\t52.1000\t-2.1000\t400\nNewton\t"\t52.2000\t-2.2000\t400\nWick\t"\t52.9000\t-2.9000\t400` loses Wick. The label "Newton" is then placed within 407 m of 52.9, -2.9, which is Wick's position, about 90 km off.

**2. "Rd." or "St." before a date is dropped, so a label from a road is placed in the landmark that the road is named for.**
- Input: the label `Cold Ford Rd. 12.vi.1921`
- Right: Unread words, as for `Cold Ford Rd., 12.vi.1921` and `Ashcombe Road. May 1887`. The road isn't in the table, and README.md says that a phrase is understood in full or left unread.
- Seen: Placed at the ford, within 37 m, and the reasoning doesn't mention "Rd.". `Fernley St. 12 June 1887`, `1 mi N of Ashcombe Rd. 1887` and `Near Cold Ford Rd. June 12, 1921` are placed in the same way.

**3. A date that's a span is read as one year, which then settles a shared name.**
- Input: `Near the mill`, with each of the dates below. Tucker's Mill is named from 1790 to 1902, and Harrow Mill from 1868.
- Right: Ambiguous, as it is for `after 1860`, `before 1905`, `1860-1905` and `28.xii.-3.i.1903`. Each date allows both mills, so by SPEC.md it doesn't settle the name.
- Seen: `1860-`, `1860 on` and `1860-19--` are read as 1860, and `1865-14` as 1865. They're placed at Tucker's Mill, within 1,567 m. `to 1905` and `-1905` are read as 1905, and `28.12.-3.1.1903` as 1903. They're placed at Harrow Mill, within 1,557 m. The mills are 11 km apart.

**4. A date with a two-digit year from 00 to 31 doesn't stop a date that disagrees with it.**
- Input: the wording `Near the mill, 1854`, with the date `12.vi.21`, `12/6/05` or `May '05`.
- Right: Ambiguous, as it is with `12/6/87`. README.md says that a date that can't be read in full stops the other from settling anything if they disagree.
- Seen: Placed at Tucker's Mill, within 1,567 m, as collected in 1854. In 1905 or 1921 the only mill was Harrow Mill.

**5. "Between" takes one landmark for both of its ends.**
- Input: the label `Between the ford and Cold Ford`
- Right: unresolved. The label speaks of two fords, and the table has one.
- Seen: Placed in Cold Ford, within 38 m. `Between Blackmere and the lake` is placed in the lake, and `Midway between the church and St Bride's` in the church.

**6. A .csv file with tabs between its cells adds its own quotes to a wording.**
- Input: open labels.csv, which holds `No\tLocality\n1\t"Ashcombe, 3 mi N"\n`
- Right: the wording `Ashcombe, 3 mi N`. README.md says that a .csv file's quotes are always the file's.
- Seen: the wording is shown and exported as `"Ashcombe, 3 mi N"`, with the quotes.

### For the owner to decide

These may be deliberate, but each could hurt a curator. README.md didn't mention the first two.

- **Commas don't separate other names.** Paste Swan Pool with the other names `Swanmere, Blackmere`, and "Near Blackmere" is placed at the other Blackmere, with no warning. With a semicolon it's Ambiguous. Only the form for one landmark says to use semicolons, and the dialog for pasting doesn't.
- **"± 500 m" passes for a height.** `Cold Ford ±500 m` is placed within 37 m. So does the "60 m." of `North of Ashcombe, 60 m.`, even when a bare "m." is set to "Always miles". The reasoning says that those words were passed over.
- **A name may hold the place when it was only the starting point.** `Cold Ford, 4 miles west of the village` gets 37 m, and `Ashcombe, 5 miles SW of Fernley` 607 m.
- **Place words can pass for a collector.** `Ashcombe Coll. Farm` and `Ashcombe, coll. Smith and Newton` are placed in Ashcombe, within 607 m.
- **A name matches only in full.** "Near Fernley" is placed although the table has an East Fernley.
- **A row with no kind is trusted.** "Near the castle" is placed at Castle Combe if its kind is blank.
- **A country of over 2,000 km rules nothing out.** With Canada in the table, `Canada, Ashcombe` is placed in England.
- **An unclosed quote in one pasted column swallows labels.** `Locality\n"The Gap\nAshcombe\nwall 5"\nFernley` gives two labels and not four, with no warning.
- **A formula is exported as it is.** `=1+1` reaches the CSV file, and only whoever exports it is warned.
- **Kinds are slow in a large table, and then give up.** With 30 churches and 30 mills, a village's name followed by "between the church and the mill" took nearly 3 s a label in the simulated browser, and the page doesn't pause within a label. With 1,040 villages, a name followed by "1 mile north of the village" is Ambiguous, though the name says which.
