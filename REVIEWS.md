# Reviews

## 8 January 2027, of a23b434

Three bugs, each seen in the built page in Chromium, starting from the sample. No verdict, count or deadline was wrong for the history that the page had read.

### Bugs, worst first

**1. A large import with clocks still running crashes the page, and it never opens again.**

- *Input:* import this 1.2 MB file, leaving "Keep the other tickets" ticked. It's an old year's export of replies, with no `solved` rows.

      import datetime as d
      print("ticket,time,event,urgency,plan")
      for i in range(8000):
          start = d.datetime(2023, 1, 1, 10) + d.timedelta(days=i * 365 // 8000)
          for j, event in enumerate(["opened", "agent_replied", "customer_wrote"]):
              at = start + d.timedelta(minutes=50 * j)
              print(f"T{i},{at:%Y-%m-%d %H:%M},{event},normal,Business")

- *Right answer:* the verdicts in seconds, or a refusal that leaves the earlier work in reach. README.md says that there's room for 8,000 tickets of seven rows. With a `solved` row for each, these import in 6 s.
- *What it did:* it froze for over a minute, and the tab crashed. The import had been saved, so every later visit crashed too, after about a minute each. Undo and the backup can't be reached, so the earlier promises, offices and tickets are locked in with it.
- *Nearby:* with 2024 for 2023, the import crashed, and the page then opened in 44 s, using 3.9 GB of Chromium's 4.1 GB. With 10,000 tickets of only `opened` and `agent_replied`, it imported in 33 s, and crashed at the next edit of a promise. With 8,000 solved tickets over three years, taking "it's solved" out of Resolution's "Stops when" made each edit take about 10 s, and up to 3.1 GB.

**2. After a save has failed, Undo erases what another tab has saved.**

- *Input:* in tab A, import more than the browser can hold, such as 6,000 tickets with a 1,000-letter note each. It says that it couldn't save. Open tab B, which shows the work as it was, and save a new ticket, 1049. Go back to A, and press Undo.
- *Right answer:* the import goes and 1049 stays, or Undo isn't offered. When no save has failed, neither tab can undo the other's work.
- *What it did:* A never showed 1049, and its Undo removed 1049 from both tabs and from storage. Neither tab warned, B's Undo was disabled, and no copy was kept.

**3. A well-formed CSV is refused if a note holds a pasted log, and so is the page's own download.**

- *Input:* import this, where each `→` is a tab.

      ticket,time,event,urgency,plan,note
      7,2026-04-07 09:00,opened,high,Business,
      7,2026-04-07 09:30,customer_wrote,,,"It crashes:
      →at app.Main.run(Main.java:0)
      →at app.Main.run(Main.java:1)
      →at app.Main.run(Main.java:2)
      →at app.Main.run(Main.java:3)
      →at app.Main.run(Main.java:4)
      →at app.Main.run(Main.java:5)"
      7,2026-04-07 10:00,agent_replied,,,
      7,2026-04-07 15:00,solved,,,

- *Right answer:* ticket 7 is imported, and all three promises are Kept. The note is properly quoted, and the same rows are accepted with 20 more rows after them.
- *What it did:* it refused the file with "The first row has to name the columns ticket, time and event", though the first row does. Six lines like `1;12.50;EUR` in the note do the same. Once ticket 7 is the only ticket on the page, "Download the histories" gives a file that's refused in the same way.

### For the owner to decide

These follow README.md, or it's silent, but each could hurt someone. Ticket 7 opens on 7 April 2026 at 09:00, Business and high unless it says otherwise.

- **Should pauses of no length give extra time?** Let Resolution leave at least 1h. Send ticket 7 to a supplier who answers in the same minute, at ten to each office hour, and solve it on 10 April at 16:55. It's Kept, "31h 55m of 32h 50m", on an 8h promise that never stood still for a minute.
- **Should an import warn of ties that it can't order?** Ticket 7 has `asked_customer` and then `customer_wrote`, both at 10:00, and is solved on 8 April at 15:00. Oldest first, Next reply and Resolution are Missed. Sorted newest first with the tie left as it was, as a spreadsheet does, both are Kept, with no warning.
- **Should an import that replaces all the tickets say that the present went back?** Set "As of" to 13 April, download the histories, and import them without keeping the others. The present goes to 9 April, and #1048's First reply goes from Missed to Running. It's in the list of moved verdicts, but only a move forward gets a notice.
- **Should a repeated hour with no offset be refused?** An urgent Enterprise ticket opens on 25 October 2026 at 00:50, and is answered at "01:20". It's Kept with 30m of 1h, with no warning. If that was the second 01:20, it took 1h 30m.
- **Should a refused length be pointed out after Done?** Type "1.5h" in "After a pause, leave at least", and click Done without Enter. The editor closes, the length is still blank, and no message stays.
- **Should the copy call a pause "later" if it began before the miss?** Open ticket 7 as normal, ask the customer on 8 April at 12:00, and raise it to high on 9 April at 09:00, an hour before they write. It's rightly broken at 09:00, but the copy adds "The later pause doesn't undo that."
- **Should the list's Plan filter match as clauses do?** It offers "Business" and "business" as two plans.

### What else was tried

- A separate minute-by-minute model in Python, against the verdicts' download, on 60 drawn backups with 9,479 rounds. They had three offices, ties, handovers, restarts and extra time, from 2000 to 2099. It agreed except in six backups with an office in Casablanca, where Python's zone data (2025b) is older than the page's (2026f).
- Nine deadlines in each of 553 zones. They differed only in Cuba and parts of Canada from November 2026, where the two sets of data differ too.
- CSV with a CSV inside a note, stray quotes, formulas, tabs, a byte-order mark, markup, the same content twice, a row cut short, and the first and last minutes allowed. Each file that was accepted came back the same from the histories' download.
- Full storage, double clicks, Undo while typing, impossible dates, restoring backups, and one ticket with 2,000 events.
