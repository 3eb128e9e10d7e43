# Reviews

Each review tells of the commit that it names. Since then, bugs 1 to 3 of the first have been fixed, and bugs 1, 2 and 7 of the second. Evidence no longer makes an unread way count for nothing, though another clause on the label still does. The rest are open.

## 2027-01-09, of 45d9935

Six bugs, each seen on the page. All the inputs below are for the sample valley, with the Usual assumptions. `\t` is a tab and `\n` a line break.

### What I tried

- Odd labels and dates, pasted and opened tables, and an export read back in.
- Replacing the labels and then Undo, two tabs, full storage, 300 random steps on the page, and 10,000 landmarks. No work was lost without a warning.
- 1,500 labels built from a known spot by a separate program, mostly at the limit of their clauses, with namesakes, on the date line, up to 78° of latitude and with 2 to 6 decimals. Each of the 1,157 circles held its spot, and the other labels were Ambiguous.
- 7,500 generated labels with rewordings and place cells, against landmarks at the poles and on opposite sides of the Earth. None panicked.

### Bugs, worst first

**1. If a pasted heading has a line break or a quote, ditto marks run rows together and wordings lose their quotes.** A spreadsheet copies any two-line heading in this way.
- Input, pasted as labels: `No\t"Date\ncollected"\tLocality\n1\t1887\tAshcombe\n2\t"\tFernley\n3\t"\tBlackmere`
- Right: three labels, or a refusal, as with a one-line heading. README.md says that ditto marks that could run rows together are refused.
- Seen: no warning, and "Add 2 labels". Specimen 3 is gone. Specimen 2, from Fernley, is exported with the wording "Blackmere" and placed there, within 357 m. A heading such as `Height (")` does the same, and so does pasted text with commas, such as `No,Date,Locality\n1,1887,Ashcombe\n2,",Fernley\n3,",Blackmere`.
- Under those two-line headings, the row `1\t1887\t"Cold Ford"` is exported without its quotes. With one-line headings it keeps them, as SPEC.md asks.
- Landmarks too: `name\tkind\tlatitude\tlongitude\t"radius\n(m)"\nAshby\tvillage\t52.1000\t-2.1000\t400\nNewton\t"\t52.2000\t-2.2000\t400\nWick\t"\t52.9000\t-2.9000\t400` loses Wick. The label "Newton" is then placed within 407 m of 52.9, -2.9, which is Wick's position, about 90 km off.

**2. "Rd." or "St." before a date is dropped, so a label from a road is placed in the landmark that the road is named for.**
- Input: the label `Cold Ford Rd. 12.vi.1921`
- Right: Unread words, as for `Cold Ford Rd., 12.vi.1921` and `Ashcombe Road. May 1887`. The road isn't in the table, and README.md says that a phrase is understood in full or left unread.
- Seen: Placed at the ford, within 37 m, and the reasoning doesn't mention "Rd.". `Fernley St. 12 June 1887`, `1 mi N of Ashcombe Rd. 1887` and `Near Cold Ford Rd. June 12, 1921` are placed in the same way.

**3. A date that's a span is read as one year, which then settles a shared name.**
- Input: `Near the mill`, with each of the dates below. Tucker's Mill is named from 1790 to 1902, and Harrow Mill from 1868.
- Right: Ambiguous, as it is for `after 1860`, `before 1905`, `1860-1905` and `28.xii.-3.i.1903`. Each date allows both mills, so by SPEC.md it doesn't settle the name.
- Seen: `1860-`, `1860 on` and `1860-19--` are read as 1860, and `1865-14` as 1865. They're placed at Tucker's Mill, within 1,567 m. `to 1905` and `-1905` are read as 1905, and `28.12.-3.1.1903` as 1903. They're placed at Harrow Mill, within 1,557 m. The mills are 11 km apart.

**4. A date with a two-digit year from 00 to 31 doesn't stop a date that disagrees with it.**
- Input: the wording `Near the mill, 1854`, with the date `12.vi.21`, `12/6/05` or `May '05`.
- Right: Ambiguous, as it is with `12/6/87`. README.md says that a date that can't be read in full stops the other from settling anything if they disagree.
- Seen: Placed at Tucker's Mill, within 1,567 m, as collected in 1854. In 1905 or 1921 the only mill was Harrow Mill.

**5. "Between" takes one landmark for both of its ends.**
- Input: the label `Between the ford and Cold Ford`
- Right: unresolved. The label speaks of two fords, and the table has one.
- Seen: Placed in Cold Ford, within 38 m. `Between Blackmere and the lake` is placed in the lake, and `Midway between the church and St Bride's` in the church.

**6. A .csv file with tabs between its cells adds its own quotes to a wording.**
- Input: open labels.csv, which holds `No\tLocality\n1\t"Ashcombe, 3 mi N"\n`
- Right: the wording `Ashcombe, 3 mi N`. README.md says that a .csv file's quotes are always the file's.
- Seen: the wording is shown and exported as `"Ashcombe, 3 mi N"`, with the quotes.

### For the owner to decide

These may be deliberate, but each could hurt a curator. README.md didn't mention the first two.

- **Commas don't separate other names.** Paste Swan Pool with the other names `Swanmere, Blackmere`, and "Near Blackmere" is placed at the other Blackmere, with no warning. With a semicolon it's Ambiguous. Only the form for one landmark says to use semicolons, and the dialog for pasting doesn't.
- **"± 500 m" passes for a height.** `Cold Ford ±500 m` is placed within 37 m. So does the "60 m." of `North of Ashcombe, 60 m.`, even when a bare "m." is set to "Always miles". The reasoning says that those words were passed over.
- **A name may hold the place when it was only the starting point.** `Cold Ford, 4 miles west of the village` gets 37 m, and `Ashcombe, 5 miles SW of Fernley` 607 m.
- **Place words can pass for a collector.** `Ashcombe Coll. Farm` and `Ashcombe, coll. Smith and Newton` are placed in Ashcombe, within 607 m.
- **A name matches only in full.** "Near Fernley" is placed although the table has an East Fernley.
- **A row with no kind is trusted.** "Near the castle" is placed at Castle Combe if its kind is blank.
- **A country of over 2,000 km rules nothing out.** With Canada in the table, `Canada, Ashcombe` is placed in England.
- **An unclosed quote in one pasted column swallows labels.** `Locality\n"The Gap\nAshcombe\nwall 5"\nFernley` gives two labels and not four, with no warning.
- **A formula is exported as it is.** `=1+1` reaches the CSV file, and only whoever exports it is warned.
- **Kinds are slow in a large table, and then give up.** With 30 churches and 30 mills, a village's name followed by "between the church and the mill" took nearly 3 s a label in the simulated browser, and the page doesn't pause within a label. With 1,040 villages, a name followed by "1 mile north of the village" is Ambiguous, though the name says which.

## 2027-01-09, second review, of 11eef99

Eight more bugs, each seen on the built page in Chromium. The six above aren't repeated, and the code hasn't changed since. The inputs are for the sample valley, with the Usual assumptions. Added landmarks are written as `name,kind,latitude,longitude,radius`.

### What I tried

- Where one phrase meets the next: added evidence, abbreviations, routes, seasons, and names with brackets, numbers or plurals. Most of the bugs are there.
- 300 generated labels with place cells and 3 decimals, each opened on the page, with 195 rewordings, set-asides and pieces of evidence. After a reload, all three exports had the status, center and radius that the page had shown, and every cell came back. Nothing panicked.
- About 40 odd files and pastes, such as those with a byte order mark, CR line endings or semicolons, or cut short inside a quote, and a dozen odd tables of landmarks.
- 1,000, 5,000 and 20,000 labels. The time grows in step: 20,000 took 43 s to work out, and 50 s to export.
- The plot and the layout, by eye, at a desktop's width and a phone's. I saw no fault.

### Bugs, worst first

**1. An offset that ends in "N." is measured from the county that follows it, and the label is placed in its starting point.**
- Input: add `Marl County,county,52.3000,-2.9000,20 km`, and the label `Cold Ford, 3 mi. N. Marl Co.`
- Right: 3 miles north of the ford, or else unresolved. `Cold Ford, 3 miles north. Marl Co.` and `Cold Ford, 3 mi. N., Marl Co.` both get 52.319582, -2.982097 and 4,428 m. The ford is in the middle of the county, so it isn't 3 miles north of it.
- Seen: Placed at the ford, within 37 m, which is about 5 km from the spot. With nothing added, `Newton, 1 mi. S. Wyke Parish.` is placed in the hamlet, within 257 m, and just the same with "N.", "E." or "W.".

**2. Added evidence takes over the label's own offset, and the label is placed in its starting point.**
- Input: the label `Newton, 1 mi. S.`, which is Ambiguous. Add the evidence `4 miles E of Ashcombe`.
- Right: a mile south of the village of Newton. `1 mi. S. of Newton` with the same evidence gets 52.272276, -2.808395 and 1,991 m. The label was read as a mile south of Newton before, and evidence is a clause of its own that's kept beside it.
- Seen: Placed in the village, within 407 m, so the circle leaves out a spot a mile south of it. The reasoning has one clause, "1 mi. S. 4 miles E of Ashcombe", with both legs measured from Ashcombe. The single labels `Newton, 1 mi S; 4 miles E of Ashcombe` and `Newton, 1 mi. S. (4 miles E. of Ashcombe)` get the same answer.

**3. The day of the month, or part of a distance, chooses between numbered namesakes.**
- Input: add `Sutton (1),village,52.1000,-2.1000,400` and `Sutton (2),village,52.9000,-2.9000,400`, and the label `Sutton, 2 June 1887`
- Right: Ambiguous, as `Sutton` and `Sutton, 3 June 1887` are. Both had the name in 1887, so by SPEC.md nothing settles it.
- Seen: Placed at Sutton (2), within 407 m. `Sutton, 1 June 1887` is placed at Sutton (1), 104 km away. `Sutton, 1½ mi N` is placed half a mile north of Sutton (1), and `Sutton, 2 1/2 mi N` half a mile north of Sutton (2).

**4. "In the spring of 1887" puts the specimen in a spring.**
- Input: add `Holy Well,spring,52.3100,-2.9000,5`, and the label `Near Ashcombe, in the spring of 1887`
- Right: 52.3, -2.9 and 2,107 m, as before the well was added, and as with "in the summer of 1887". The words are a date.
- Seen: Placed in Holy Well, within 12 m. So is `In the spring of 1887` alone, which names no place. If the landmark is called The Spring, `Near Ashcombe, spring 1887` goes there too.

**5. A plural in "-ies" or "-es" isn't a rival, so a shared kind is settled.**
- Input: add `Old Quarry,quarry,52.2000,-2.9000,50` and `Marl Quarries,,52.4000,-2.7000,200`, and the label `Near the quarry`
- Right: Ambiguous, as "Near the mine" is with Old Mine and Marl Mines. README.md says that plurals count.
- Seen: Placed at Old Quarry, within 1,557 m, and the reasoning says that it "matches 1 landmark". The two are 26 km apart. Marshes, Churches, and the kinds "quarries" and "ferries" are missed too.

**6. "By air" before a distance is applied to the clause before it, even one that says "by road".**
- Input: the label `8 miles by road from Ashcombe; as the crow flies 1 mile from Newton`, or `8 miles from Ashcombe by road; by air 1 mile from Newton`
- Right: Ambiguous, as it is for `8 miles from Ashcombe by road; 1 mile from Newton by air`. By road, 8 miles is 6.52 to 15 km in a straight line, which fits both Newtons.
- Seen: the 8 miles are taken as straight, so the village is ruled out. It's placed round the hamlet, within 2,913 m, 17 km from the village. With no namesake the area is cut short: `5 miles N of Ashcombe by road, by air 2 miles E of Raven Hill` gets 2,202 m, and 2,706 m with "by air" at the end.

**7. The number after "±" in a date is ignored, and the shorter span settles a shared name.**
- Input: `Near the mill`, with the date `1920±25`
- Right: Ambiguous, as it is for `1895-1945` and `1915 +/- 20`. Tucker's Mill is named until 1902.
- Seen: "Collected: 1910–1930", and placed at Harrow Mill, within 1,557 m. `1850 ± 20` and `1850 ± 40` are both placed at Tucker's Mill, though Harrow Mill is named from 1868.

**8. A full stop after "Ste" makes two namesakes each look unique.**
- Input: add `Ste. Anne,village,52.5000,-2.1000,400` and `Ste Anne,village,52.6000,-2.1000,400`, and the label `Ste. Anne`
- Right: Ambiguous, as it is for St. Ives and St Ives. They're the same name.
- Seen: Placed at the first, within 407 m. `Ste Anne` is placed at the second, 11 km away.

### For the owner to decide

These may be deliberate, but each could hurt a curator.

- **Any clause with a distance or a direction makes an unread way count for nothing.** `Cold Ford, on the road to Fernley` has unread words. Add the evidence `within 10 miles of Ashcombe`, and it's placed at the ford, within 37 m, and the reasoning doesn't quote the road. `Cold Ford up the river, west of Ashcombe` gets 37 m too. README.md gives this rule.
- **Brackets that say where a landmark is cut the area.** `2 mi N of Cold Ford (3 mi W of Ashcombe)` gets 2,211 m. Without the brackets the same words only locate the ford, and it gets 3,172 m.
- **Two legs that each name the landmark are overlapped, and not added.** `3 mi N of Ashcombe and 3 mi E of Ashcombe` gets 1,907 m, round a center 2 km from that of `3 mi N and 3 mi E of Ashcombe`.
- **A habitat outside a village is put inside it.** `Ashcombe, on the common` and `Ashcombe (Common)` get 607 m, though `Ashcombe Common` is unread. `Cold Ford, in the woods` gets 37 m.
- **A town that's also a month passes for a date,** if the table lacks it. `Ashcombe to March` is placed in Ashcombe, within 607 m.
- **A landmark's odd numbers are taken as they are.** A radius of `1.500` is 1.5 m, even in a table with decimal commas. A last year of `87` or `0` is accepted, so that landmark is ruled out for every dated label, and its namesake is placed.
- **A landmark column with no heading is dropped with no warning.** If it held other names, a shared name looks unique.
- **Tab-separated .txt and .tsv files keep their quotes,** as the .csv file does in bug 6 of the first review. `"Ashcombe, 3 mi N"` is exported with them.
- **Undo keeps 50 steps, and each arrow key on a slider is one.** Replace the labels and then move "Near" from 1.5 to 6.5 km by keyboard, and the old labels can't be got back. README.md doesn't give the limit.
- **An export doesn't say that a landmark is invented.** Add your own landmarks without removing the sample's, and `Near the mill`, of 1850, is exported at Tucker's Mill. Only the note under the lists says that the sample is invented.
