# Reviews

## 2027-01-08, at 8af8a75
I found one bug, which is slow loading, and no wrong answer or panic.

### What I tried
All of it was from Go, against a release build.
- About 200 odd tables: spreadsheet numbers and dates, quoted and blank cells, `NA` and `NULL`, byte-order marks, line endings, a header or a row given twice, rows inside a note, and an entry whose id is `never`.
- The extremes of layovers, minutes and dates, codes that aren't UTF-8, a closed book, and README.md's two examples.
- 6,000 new seeds of books that say `never`, against the Go model.
- 16 goroutines on one book with routes, and 2,400 loads, half of them refused. The answers held, and memory stayed flat.
- Books of up to 110,000 rows with 13 mixes of missing details, with 999 and with `never`. Also 50,000 hubs, and bag agreements among 300 carriers.

### Bug: 100,000 entries that don't overlap take a minute and a half to load
**Input.** The airports table is `airport,terminals` and `HUB,1 2 3`. The order is inbound flight, outbound flight, inbound carrier, outbound carrier, inbound terminal, outbound terminal, date. Each outbound flight has one exception a month, for a range of inbound flights:

```python
print("id,airport,minutes,inbound_flight,outbound_flight,first_date,last_date")
print("base,HUB,60,,,,")
for i in range(99990):
    a, b = sorted((1 + i % 97, 1 + i % 89))
    month = f"2027-{1 + i // 9999:02}"
    print(f"e{i},HUB,{30 + i % 90},{a * 100}-{b * 100 + 99},{1 + i % 9999},{month}-01,{month}-28")
```

**The right answer.** It loads in about a second. README.md says that one airport with 100,000 entries loads in 0.5 s. Its slow loads need entries that overlap, or cancellations. This book has no cancellations, and no connection matches two of its exceptions. With the names `inbound_flight` and `outbound_flight` swapped in the header, the same rows load in 0.54 s.

**What it did.** `Load` took 95 s, and then succeeded. With the ranges drawn at random, 25,000 entries took 6 s, 50,000 took 21 s and 100,000 took 85 s. A lookup in the largest, with only its terminals missing, averaged 750 µs, against 5 µs with the columns swapped. With only a few dozen different ranges, 100,000 entries loaded in 2 s.

### For the owner to decide
I saw each of these, and none breaks a written rule.
1. **A more important entry overrides `never`.** With carriers before terminals in the order, take `never` for international arrivals at terminal 1, and 35 minutes for inbound carrier QX. A QX flight from abroad into terminal 1 is approved, and loading gives no warning. The ticket asks for this, but that terminal still has no passport control.
2. **A misspelled carrier switches off a `never`.** If the entry says XQ in place of QX, the book loads, and QX is approved by the default time. README.md warns of this for times.
3. **A table that's cut short can load.** If the last row is `slow,ZZA,QX,120` and the file ends after `12`, a layover of 70 minutes is approved. CSV has no end mark, so the site has to make sure that it has the whole file.
4. **A connection that may be forbidden is "depends", however long the layover.** The ticket's words on the other three verdicts would approve it. This is the open question in NOTES.md, and the library's choice is the safe one.
5. **A slow lookup can't be interrupted.** README.md's first awkward book took 13 s with `never` for its outbound flights. A book of 110,000 rows, where one carrier has half the flights, took 2 s for a question that gave only the carriers and the date.
