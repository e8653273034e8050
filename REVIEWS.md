# Reviews

Of the bugs below, 4 and 5 are still open, and the others are fixed. On all sixteen questions, the owner has decided that the page stays as it is.

## 8 January 2027, of a23b434

Three bugs, each seen in the built page in Chromium, starting from the sample. No verdict, count or deadline was wrong for the history that the page had read.

### Bugs, worst first

**1. A large import with clocks still running crashes the page, and it never opens again.**

- *Input:* import this 1.2 MB file, leaving "Keep the other tickets" ticked. It's an old year's export of replies, with no `solved` rows.

      import datetime as d
      print("ticket,time,event,urgency,plan")
      for i in range(8000):
          start = d.datetime(2023, 1, 1, 10) + d.timedelta(days=i * 365 // 8000)
          for j, event in enumerate(["opened", "agent_replied", "customer_wrote"]):
              at = start + d.timedelta(minutes=50 * j)
              print(f"T{i},{at:%Y-%m-%d %H:%M},{event},normal,Business")

- *Right answer:* the verdicts in seconds, or a refusal that leaves the earlier work in reach. README.md says that there's room for 8,000 tickets of seven rows. With a `solved` row for each, these import in 6 s.
- *What it did:* it froze for over a minute, and the tab crashed. The import had been saved, so every later visit crashed too, after about a minute each. Undo and the backup can't be reached, so the earlier promises, offices and tickets are locked in with it.
- *Nearby:* with 2024 for 2023, the import crashed, and the page then opened in 44 s, using 3.9 GB of Chromium's 4.1 GB. With 10,000 tickets of only `opened` and `agent_replied`, it imported in 33 s, and crashed at the next edit of a promise. With 8,000 solved tickets over three years, taking "it's solved" out of Resolution's "Stops when" made each edit take about 10 s, and up to 3.1 GB.

**2. After a save has failed, Undo erases what another tab has saved.**

- *Input:* in tab A, import more than the browser can hold, such as 6,000 tickets with a 1,000-letter note each. It says that it couldn't save. Open tab B, which shows the work as it was, and save a new ticket, 1049. Go back to A, and press Undo.
- *Right answer:* the import goes and 1049 stays, or Undo isn't offered. When no save has failed, neither tab can undo the other's work.
- *What it did:* A never showed 1049, and its Undo removed 1049 from both tabs and from storage. Neither tab warned, B's Undo was disabled, and no copy was kept.

**3. A well-formed CSV is refused if a note holds a pasted log, and so is the page's own download.**

- *Input:* import this, where each `→` is a tab.

      ticket,time,event,urgency,plan,note
      7,2026-04-07 09:00,opened,high,Business,
      7,2026-04-07 09:30,customer_wrote,,,"It crashes:
      →at app.Main.run(Main.java:0)
      →at app.Main.run(Main.java:1)
      →at app.Main.run(Main.java:2)
      →at app.Main.run(Main.java:3)
      →at app.Main.run(Main.java:4)
      →at app.Main.run(Main.java:5)"
      7,2026-04-07 10:00,agent_replied,,,
      7,2026-04-07 15:00,solved,,,

- *Right answer:* ticket 7 is imported, and all three promises are Kept. The note is properly quoted, and the same rows are accepted with 20 more rows after them.
- *What it did:* it refused the file with "The first row has to name the columns ticket, time and event", though the first row does. Six lines like `1;12.50;EUR` in the note do the same. Once ticket 7 is the only ticket on the page, "Download the histories" gives a file that's refused in the same way.

### For the owner to decide

These follow README.md, or it's silent, but each could hurt someone. Ticket 7 opens on 7 April 2026 at 09:00, Business and high unless it says otherwise.

- **Should pauses of no length give extra time?** Let Resolution leave at least 1h. Send ticket 7 to a supplier who answers in the same minute, at ten to each office hour, and solve it on 10 April at 16:55. It's Kept, "31h 55m of 32h 50m", on an 8h promise that never stood still for a minute.
- **Should an import warn of ties that it can't order?** Ticket 7 has `asked_customer` and then `customer_wrote`, both at 10:00, and is solved on 8 April at 15:00. Oldest first, Next reply and Resolution are Missed. Sorted newest first with the tie left as it was, as a spreadsheet does, both are Kept, with no warning.
- **Should an import that replaces all the tickets say that the present went back?** Set "As of" to 13 April, download the histories, and import them without keeping the others. The present goes to 9 April, and #1048's First reply goes from Missed to Running. It's in the list of moved verdicts, but only a move forward gets a notice.
- **Should a repeated hour with no offset be refused?** An urgent Enterprise ticket opens on 25 October 2026 at 00:50, and is answered at "01:20". It's Kept with 30m of 1h, with no warning. If that was the second 01:20, it took 1h 30m.
- **Should a refused length be pointed out after Done?** Type "1.5h" in "After a pause, leave at least", and click Done without Enter. The editor closes, the length is still blank, and no message stays.
- **Should the copy call a pause "later" if it began before the miss?** Open ticket 7 as normal, ask the customer on 8 April at 12:00, and raise it to high on 9 April at 09:00, an hour before they write. It's rightly broken at 09:00, but the copy adds "The later pause doesn't undo that."
- **Should the list's Plan filter match as clauses do?** It offers "Business" and "business" as two plans.

### What else was tried

- A separate minute-by-minute model in Python, against the verdicts' download, on 60 drawn backups with 9,479 rounds. They had three offices, ties, handovers, restarts and extra time, from 2000 to 2099. It agreed except in six backups with an office in Casablanca, where Python's zone data (2025b) is older than the page's (2026f).
- Nine deadlines in each of 553 zones. They differed only in Cuba and parts of Canada from November 2026, where the two sets of data differ too.
- CSV with a CSV inside a note, stray quotes, formulas, tabs, a byte-order mark, markup, the same content twice, a row cut short, and the first and last minutes allowed. Each file that was accepted came back the same from the histories' download.
- Full storage, double clicks, Undo while typing, impossible dates, restoring backups, and one ticket with 2,000 events.

## 8 January 2027, a second look, of 557e669

The code is the same as above, so those three bugs still stand. This review looked at the editors, the chart, the list of moved verdicts and the copy for the customer. It found four more, all smaller, each seen in the built page in Chromium, starting from the sample. No verdict, count or deadline was wrong for the rules and histories that were saved.

### Bugs, worst first

**4. Typing a plan's exact name in a clause can give the clause to another plan.**

- *Input:* import this. Edit First reply, type `Pro` in the plans of its second clause (2h), and press Enter.

      ticket,time,event,urgency,plan
      7,2026-04-07 09:00,opened,high,Pro
      7,2026-04-07 14:00,solved,,
      8,2026-04-07 09:00,opened,high,Agency Pro
      8,2026-04-07 14:00,solved,,

- *Right answer:* the clause gains Pro, which is a plan that the page knows and offers. Ticket 7's First reply is Missed, and ticket 8's stays Kept. That's what Tab does in place of Enter.
- *What it did:* the clause gained Agency Pro, which was highlighted above Pro in the list, and not Pro. So ticket 7 stayed Kept, and ticket 8 became Missed. The wrong chip and the moved verdict are shown, for whoever looks.
- *Nearby:* with a ticket on the plan "Enterprise, legacy", typing or pasting that name and pressing Enter adds both it and "Enterprise". The clause then takes in Enterprise tickets too.

**5. The list of moved verdicts can say that none moved when a miss has gone.**

- *Input:* edit ticket 1046. Change its reference to 1064 and its plan to Free, and save.
- *Right answer:* "moved 2 verdicts", as it says when only the plan is changed: First reply from Missed to Kept, and Resolution from Kept to No target. README.md says that the page lists the verdicts that moved after each change.
- *What it did:* both verdicts moved, and it said "Your last change moved no verdict."
- *Nearby:* it also lists moves that never happened. Remove Resolution, add a promise called Assignment with a target of 1h, and go back to the sample. It lists four, such as "#1040 Resolution Missed → Kept", though that Missed was Assignment's.

**6. Editing a note that has several lines runs its lines together.**

- *Input:* import this. Edit ticket 7's second event, type a full stop at the end of its note, and save.

      ticket,time,event,urgency,plan,note
      7,2026-04-07 09:00,opened,high,Business,
      7,2026-04-07 09:30,customer_wrote,,,"Please refund these orders:
      1042
      1043"

- *Right answer:* the note gains a full stop, and is otherwise what the customer wrote.
- *What it did:* it saved "Please refund these orders:10421043.", which is what the histories' download then has. There's no warning, and only Undo brings the lines back. An edit that doesn't touch the note keeps them.

**7. A long-running clock's strip is drawn blank, as if nothing had counted.**

- *Input:* in a window 1,440 pixels wide, on a screen of ordinary density, set "As of" to 8 January 2027 and open All tickets.
- *Right answer:* #1048's First reply, over 1,570h of 8h, is a strip of mostly late time. SPEC.md says that each ticket becomes a strip of counted and uncounted time.
- *What it did:* the strip is empty but for its deadline's mark. A ticket that's solved after 90 days is drawn well, one of 120 days has false gaps, and one of 180 is mostly blank. With "As of" at 1 June 2028, #1048's own chart has gaps of months too, in its strip and in the office's hours. The numbers and the ledger are right.

### For the owner to decide

These follow README.md, or it's silent, but each could hurt someone.

- **Should an import warn of an urgency that it ignores?** Some exports give the current urgency on every row. An Enterprise ticket opens as normal on 7 April at 09:00, has `customer_wrote` with `urgent` at 09:10, and is solved at 12:00. First reply is Kept, "3h of 4h", with no warning. An urgent ticket's target is 1h.
- **Should a missed round still show the minutes that broke it?** An urgent Enterprise ticket opens on Saturday 4 April at 09:00, is lowered to normal at 12:00, and is answered at 12:30. It's "Missed, 0m of 4h", and the ledger sets all three hours aside. The explanation names the 1h that ran out, but the verdicts' download has only Missed, 0 minutes and "4h of office hours".
- **Should a message on a solved ticket keep a clock open?** With the sample's rules, a "Thanks!" after `solved` leaves Next reply Paused for good, so the score has the ticket as still open and not as kept. A "still broken" with no `reopened`, answered three days later, is Kept with 0m.
- **Should an import say how many tickets it replaced?** Importing another desk's ticket 1046, with "Keep the other tickets" ticked, takes the place of the sample's 1046 and all its events. The dialog's small print gives the rule, but the page then says "Imported 1 ticket", and not that one was replaced.
- **Should dropping several files be refused?** Of two CSV files dropped together, the first is imported and the second is ignored without a word.
- **Should one late event refuse a whole export?** A message 13 months after a ticket opened does, and the refusal names the ticket but not the row.
- **Should "9-12, 1-5" be queried?** "9-5" is refused, but this opens the office from 01:00 to 05:00, and #1042's First reply becomes Missed if it's typed for Tuesday. The field does show how it was read.
- **Should Tab accept a time zone that's typed in full?** Type America/New_York for a new office and press Tab. It goes back to Europe/London with no message.
- **Could there be a plan for each contract?** With 2,000 plans among 4,000 tickets, New ticket took 8 s to open, and an edit of a clause 5 s. With 8,000 among 8,000, they took 90 s and 54 s. With 200 plans, both took under a second.

### What else was tried

- 152 copies for the customer, some with the playhead rewound, against a separate check in Python. Each of their 659 lines had the right times, length, office and reason, and the counts and extras added up. The 60 drawn tickets had three offices, from five zones, around changes of the clocks.
- About 4,200 random clicks, keys and changes of the window's size. There was no panic, and the verdicts were the same after each reload.
- Two tabs: typing in one while the other saves, editing an event that the other has moved, and coming back to a tab by the Back button. No work was lost.
- Ctrl+Z behind a dialog, dragging a clause with a target half typed, letting go of the playhead outside the chart, and a phone's width.
- Saved work that's cut short, or unreadable and too large to set aside, and backups that are cut short, doubled or begin with a byte-order mark.
- Eleven odd ways to write a time, an office that never opens, and playing a two-year replay.
