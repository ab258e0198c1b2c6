# Reviews

## 2027-01-08, at 8af8a75
I found one bug, which is slow loading, and no wrong answer or panic.

### What I tried
All of it was from Go, against a release build.
- About 200 odd tables: spreadsheet numbers and dates, quoted and blank cells, `NA` and `NULL`, byte-order marks, line endings, a header or a row given twice, rows inside a note, and an entry whose id is `never`.
- The extremes of layovers, minutes and dates, codes that aren't UTF-8, a closed book, and README.md's two examples.
- 6,000 new seeds of books that say `never`, against the Go model.
- 16 goroutines on one book with routes, and 2,400 loads, half of them refused. The answers held, and memory stayed flat.
- Books of up to 110,000 rows with 13 mixes of missing details, with 999 and with `never`. Also 50,000 hubs, and bag agreements among 300 carriers.

### Bug: 100,000 entries that don't overlap take a minute and a half to load
**Input.** The airports table is `airport,terminals` and `HUB,1 2 3`. The order is inbound flight, outbound flight, inbound carrier, outbound carrier, inbound terminal, outbound terminal, date. Each outbound flight has one exception a month, for a range of inbound flights:

```python
print("id,airport,minutes,inbound_flight,outbound_flight,first_date,last_date")
print("base,HUB,60,,,,")
for i in range(99990):
    a, b = sorted((1 + i % 97, 1 + i % 89))
    month = f"2027-{1 + i // 9999:02}"
    print(f"e{i},HUB,{30 + i % 90},{a * 100}-{b * 100 + 99},{1 + i % 9999},{month}-01,{month}-28")
```

**The right answer.** It loads in about a second. README.md says that one airport with 100,000 entries loads in 0.5 s. Its slow loads need entries that overlap, or cancellations. This book has no cancellations, and no connection matches two of its exceptions. With the names `inbound_flight` and `outbound_flight` swapped in the header, the same rows load in 0.54 s.

**What it did.** `Load` took 95 s, and then succeeded. With the ranges drawn at random, 25,000 entries took 6 s, 50,000 took 21 s and 100,000 took 85 s. A lookup in the largest, with only its terminals missing, averaged 750 µs, against 5 µs with the columns swapped. With only a few dozen different ranges, 100,000 entries loaded in 2 s.

### For the owner to decide
I saw each of these, and none breaks a written rule.
1. **A more important entry overrides `never`.** With carriers before terminals in the order, take `never` for international arrivals at terminal 1, and 35 minutes for inbound carrier QX. A QX flight from abroad into terminal 1 is approved, and loading gives no warning. The ticket asks for this, but that terminal still has no passport control.
2. **A misspelled carrier switches off a `never`.** If the entry says XQ in place of QX, the book loads, and QX is approved by the default time. README.md warns of this for times.
3. **A table that's cut short can load.** If the last row is `slow,ZZA,QX,120` and the file ends after `12`, a layover of 70 minutes is approved. CSV has no end mark, so the site has to make sure that it has the whole file.
4. **A connection that may be forbidden is "depends", however long the layover.** The ticket's words on the other three verdicts would approve it. This is the open question in NOTES.md, and the library's choice is the safe one.
5. **A slow lookup can't be interrupted.** README.md's first awkward book took 13 s with `never` for its outbound flights. A book of 110,000 rows, where one carrier has half the flights, took 2 s for a question that gave only the carriers and the date.

## 2027-01-08, at 5ae8729
I found one more bug, which is a slow lookup, and no wrong answer or panic. The code hasn't changed since the review above, so its bug is still open.

### What I tried
All of it was from Go, against a release build.
- 20 books of 10,000 exceptions, with cancellations, `never` and all 13 fields in a random order. 4,000 questions without terminals agreed with a model of my own. Shuffling the rows of both tables changed no answer.
- 200,000 copies of the small caller's tables with up to three bytes damaged, and about 30 odd spellings of flight ranges, minutes and dates.
- Replacing a book 200 times while eight goroutines asked 57 million questions, a third of them bad. The tables' bytes were wiped after each `Load`.
- Calls from short-lived threads, stack limits down to 128 KB, nil arguments, and closing a book twice.
- The time of lookups in about 360 random books of up to 16,000 rows, and in books with 50,000 cancellations of one exception, 1,000 versions of one, or an entry for each day. With only the terminals missing, the slowest took about 3 ms.

### Bug: a default that never governs makes a lookup take a minute and a half
**Input.** HUB is in country N0, with terminals 1 to 6. The airports A0 to A999 have no terminals, and A*i* is in country N(*i* mod 100). The order is the flights, carriers, terminals, origin, destination, countries and statuses, each with the inbound side first, and then the date. HUB has a cautious default, a time for each pair of terminals and statuses, and about 20,000 other exceptions:

```python
import itertools, random
r = random.Random(1)
print("id,airport,minutes,inbound_terminal,outbound_terminal,inbound_status,outbound_status,"
      "inbound_carrier,outbound_carrier,inbound_flight,outbound_flight,first_date,origin")
print("base,HUB,120,,,,,,,,,,")
statuses = ["domestic", "international"]
for i, cells in enumerate(itertools.product("123456", "123456", statuses, statuses)):
    print(f"t{i},HUB,{40 + i % 60},{','.join(cells)},,,,,,")
def flights():
    first = r.randrange(1, 90) * 100
    return f"{first}-{first + r.randint(1, 10) * 100 - 1}"
for i in range(20000):
    cells = [f"C{r.randrange(30)}", f"C{r.randrange(30)}", flights(), flights(),
             f"2027-{r.randint(1, 12):02}-{r.randint(1, 28):02}", f"A{r.randrange(200)}"]
    cells = [cell if r.random() < 0.75 else "" for cell in cells]
    if any(cells):
        print(f"e{i},HUB,{30 + 5 * sum(map(bool, cells))},,,,,{','.join(cells)}")
```

The call is `book.Requirement(Connection{Airport: "HUB"})`.

**The right answer.** 35 (e11920) to 99 (t59), in seconds at most. With the default at 60 in place of 120, that same answer takes 15 ms. README.md does warn of overlapping ranges, but it gives up to 25 s for five times as many entries. This book has no cancellations, and a full table of terminals above a cautious default is an ordinary thing to have.

**What it did.** It gave that answer after 99 s. Similar books of 5,000 and 30,000 entries took 31 s and 81 s. With both carriers given, the lookup took 1 ms.

### For the owner to decide
I saw each of these, and none breaks a written rule.
1. **An overnight layover can leave from a closed terminal.** Take `never` for outbound terminal 3 from 2027-07-01 on. Arriving on June 30, with a layover of 17 hours before a flight from terminal 3, is approved, even if that flight leaves on July 1. Only the arrival's date counts, as NOTES.md says, so no entry can go by the departure's.
2. **Ditto marks in the `note` column drop an entry.** If two rows in a hand-written table each have a lone `"` for their note, in the last column, CSV reads the second row as part of the first one's note. The book loads without it. My second row was a `never` for QX, and QX was approved.
3. **A cancellation with no conditions switches its exception off everywhere.** So one whose dates were left out lifts a `never` for good, and loading gives no warning.
4. **A misspelled country in the airports table is a new country.** With BX in place of XB, flights from that airport miss a `never` for origin country XB, and are approved.
5. **A question with the year 27 for 2027 is answered.** It missed the `never` in item 1 on July 1, and was approved.
6. **Reloading a large book under load keeps far more memory than the book needs.** With 50,000 entries, and each old book closed, the process grew from 0.18 GB to about 1.2 GB in 75 reloads, and then leveled off. With `MALLOC_ARENA_MAX=2`, it peaked at 0.31 GB in 60 reloads. README.md says nothing of this, and it matters where the site's memory is capped.
