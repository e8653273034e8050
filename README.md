# Deadline Clock

A customer says that the reply took five days, and the manager says three and a half hours. This page replays the ticket against the support promises. It shows which minutes counted, why the others didn't, and when each promise was broken.

It runs in the browser with no server, and saves your work there. It's written in Stet, whose pages are experimental, and it has only been tried in Chromium.

## Try it

1. Run `stet run --watch` in this folder, and open the address that it prints. The first visit shows a sample: a London office that's open from nine to five, with three promises and eight tickets.
2. Choose File and then "Import…". Paste these rows, and press Import.

   ```csv
   ticket,time,event,urgency,plan
   7,2026-04-07 16:00,opened,high,Business
   7,2026-04-08 10:30,agent_replied,,
   7,2026-04-08 12:00,solved,,
   ```

3. Click #7 in the list of tickets. Its First reply is Missed, with "2h 30m of 2h" and "Broken Wed 8 Apr 10:00".
4. Press "Copy for the customer", which puts this on the clipboard.

   ```text
   Ticket 7, First reply: Missed, as of Wed 8 Apr 2026, 12:00
   Times are in Europe/London.

   The clock started on Tue 7 Apr 16:00 (ticket opened), and stopped on Wed 8 Apr 10:30 (agent replied). The promise was broken on Wed 8 Apr 10:00, when its 2h of office hours ran out.
   - Tue 7 Apr 16:00 to Tue 7 Apr 17:00: 1h, counted. Toward 2h of office hours.
   - Tue 7 Apr 17:00 to Wed 8 Apr 09:00: 16h, closed. Outside office hours.
   - Wed 8 Apr 09:00 to Wed 8 Apr 10:00: 1h, counted. Toward 2h of office hours.
   - Wed 8 Apr 10:00 to Wed 8 Apr 10:30: 30m, counted late. Toward 2h of office hours.
   In all: 2h 30m of 2h.
   ```

The page has five parts.

- **Replay** draws a strip for each promise. Press Play or drag the playhead to see, or copy, the verdicts as they stood at any minute. Edit the history to ask "what if".
- **Promises** says when each clock starts, pauses, stops and restarts, and its clauses choose a target by plan and urgency. After each change, the page lists the verdicts that moved.
- **Office hours** has each office's week, holidays and time zone.
- **All tickets** scores each promise, and lists every ticket's strips, with its office if there are several.
- **File** imports histories as CSV ([a longer example](site/src/rules/sample.csv)), and downloads the verdicts, the histories or a backup.

## Rules that must always hold

A *round* is one run of a clock from zero, and its *ledger* sets its minutes out in lines. A *hold* is a state that can pause a clock, such as waiting for the customer. *The length* is a promise's "After a pause, leave at least".

These eight are **proved**, for every promise, any offices and every history that's in order of time. The files named are in site/src/rules.

1. **A minute is counted at most once per clock.** Each minute of a round is in just one line of its ledger, the counted lines add up to its count, and no two rounds share a minute. No minute counts during a hold that the promise pauses for. Otherwise, a running clock counts every minute that its target allows. (round.stet, replay.stet, account.stet)
2. **Closed hours never count toward an office-hours target,** even after a change of target. A minute is closed if it's outside the shifts, or on a holiday, of the office that had the ticket then. (calendar.stet, rota.stet, round.stet, ledger.stet)
3. **A later pause never erases a missed deadline.** A count that's over its target plus its extra time is a miss, and one missed round makes the verdict Missed for its promise, its ticket and the score. While the promise and the office hours stay the same, the miss stays, at the same time (account.stet, review.stet, hindsight.stet):
   - when the playhead or the present moves on;
   - however the events after the miss's minute are added, moved or removed, if the ticket is still judged after that minute;
   - when an event that's later than the miss is saved on any ticket, whether it's new or was already later;
   - when other tickets are edited, removed or imported, except by an import that replaces them all.
4. **Each minute belongs to one office, and the shares add up.** Each ledger line names the office that had the ticket in all of its minutes. An office's share is its counted lines, and the shares add up to the round's count. (rota.stet, ledger.stet)
5. **A handover changes no verdict, count or miss from before it.** However late the ticket is judged, an earlier miss keeps its time and its office. (handovers.stet)
6. **Changing an office's name, week, holidays or zone changes no verdict, count or miss of a ticket that was never there.** (handovers.stet)
7. **Extra time is given only as a round's last pause ends, and only enough to leave the length.** The round has to have a target, not be missed, and keep running. It's then left with exactly the length, or had that much and gets nothing. Nothing else changes its extra time, and a new round has none. If the length is blank, none is given, and no deadline allows for any. (extra_time.stet)
8. **Extra time changes no round's count,** or the number of rounds, and never causes a miss. (extra_time.stet)

These two are **only tested**.

9. **No tab silently erases what another has saved,** even after a save has failed.
10. **A note or subject keeps every line that you didn't change,** through an edit, a download and an import.

## The other rules

### Clocks and targets

- Time is in whole minutes, from 2000 to 2099, and events in the same minute happen in the order listed.
- The first clause that fits chooses the target, which is from 1 minute to 1,000 hours. Time doesn't count while none fits. Plans are matched without regard to case, to spaces at their ends, or to how an accent was typed.
- An event does one thing to a clock at most: a stop comes before a restart, and that before a start. A restart needs a running clock, though a reopening also restarts a stopped one.
- Some events stay in the history but do nothing: reopening a ticket that isn't solved, setting the urgency that it has, handing it to the office that has it, beginning an agreed hold during one, and ending one when there's none. Any other event counts each time.
- Solving a ticket ends its other holds.
- A reply or a pause in the deadline's own minute is in time. A target that's used up exactly at closing time is due when the office next opens.
- A new target can move the count or break the promise, even during a pause. If it's already overrun, the promise breaks at the change, and not before.
- If a ticket moves from an around-the-clock target to an office-hours one, the closed hours that had counted are set aside. They count again if it moves back.
- A score counts tickets and not rounds, and is rounded down.

### Extra time

- The length is typed and limited as a target is. It's blank in the sample, in a new promise, and in older saved work.
- Extra time can be given after every pause, even one that began in the same minute. Starting a stopped clock again isn't the end of a pause.
- It counts as the target does, in office hours or around the clock, and the two together may be over 1,000 hours. It stays with its round, on top of any new target, and through a stop after which the clock carries on.
- A round's target is always shown with the extra time given by then, so a ledger line has the target of its own minutes. The explanation and the copy say when each extra was given, and how much.
- A paused round's "if resumed now" allows for the extra time that it would get if it ran on.

### Offices and handovers

- All offices have the same promises. A new one is open 09:00-17:00 from Monday to Friday, in the main office's zone, with no holidays.
- Names can't be blank or repeat, and are matched as plans are. Tickets follow a rename. The main office can't be removed, and nor can one that a ticket opens in or is handed to.
- A ticket opens in the main office unless another is chosen. A handover moves it from that minute on, even while it's paused or solved. Of several handovers in one minute, the last gets the minute.
- Counts, targets and pauses carry across a handover, unless the promise starts, stops or restarts when "it's handed over".
- A deadline that's still ahead assumes that the ticket stays where it is at the playhead. An ended round's goes by the office that had the ticket at the event that ended it. If that was a handover, it's the office that gave the ticket up.
- A miss belongs to the office that had the first late minute or, if a new target broke the promise, the one that had the ticket at that event.
- The page offers handovers, and names offices, only once there are two. No ledger line spans a handover, and a round gives the share of each office that had the ticket during it, even a share of 0m.

### Tickets and the present

- A ticket's events have to fall within 366 days of its opening.
- Open tickets are judged at *the present*, which is the "As of" time. It's never before the latest event, and stays where it is if that event goes. It goes back only when you set it, undo, restore a backup or the sample, or replace all the tickets.
- An import that replaces all the tickets moves the present to their last event, so an open ticket's miss may no longer show.
- When saving an event or a ticket, or an import that keeps the other tickets, moves the present forward, the page gives the new time.
- A replay ends two years after the opening. A ticket whose deadline is later stays Running, and only its own page says why.
- A note, a subject and a customer may have several lines. In their fields, Enter saves a text of one line and adds a line to a longer one, and Shift+Enter always adds one.
- An edited text keeps its kind of line break, or gets just one if it mixed several. An import, or saving a note, drops the spaces around a text of one line.

### Importing a CSV

- One bad row refuses the whole file. Its first row alone decides whether it's separated by commas, semicolons, tabs or bars.
- An urgency is read only from `opened` and `urgency_changed` rows.
- The column `office` is read only from `opened` rows, where a blank means the main office, and from `handed_over` rows, which need it. An unknown office is a bad row. The histories' download always has the column, and leaves it blank for a ticket that opens in the main office.
- Events are ordered by their seconds, which are then dropped. Rows with equal times are read as listed, or from the bottom up if that ticket is newest first. That means that its `opened` row is its last, and its times never rise.
- A time with no offset is in the main office's zone. In an hour that the clocks repeat, it's taken as the first.

### What's shown

- The copy for the customer uses, and names, the zone of the office where the ticket opened. Every other time of a ticket is shown and typed in the main office's zone.
- A time that the clocks skip is refused. One that they repeat stays on the same side of their change as the time that it's typed over. It's written with its offset, as in "01:30+0100", in the copy and the verdicts' download, but not on the page.
- A round's explanation, the copy and the verdicts' download give the same deadline. A missed round's is when it was broken, and a paused one gives none.
- Where several spans of a strip share a pixel, it shows late time before counted time, and either before closed hours. All tickets joins days whose closed hours are too thin to see, but a ticket's own chart has every line.
- Below 1180 pixels, the rules are on a screen of their own. What's typed in them stays as the window crosses that width, and if you're in a field, they stay in sight.

### Saving

- Undo doesn't outlast a reload. So "Remove all tickets" and "Go back to the sample" each ask first, say what will go, and offer a backup.
- When another tab saves, this one takes in that work, and its own earlier changes can no longer be undone or redone. An edit of a ticket or an event that the other has changed meanwhile is refused.
- A tab that couldn't save says so, keeps its work for a backup, and tries again at each change. If another tab saves meanwhile, it says that too, and saves nothing more until it's reloaded. Its later edits can still be undone.
- If saved work can't be read, the page shows the sample and a warning. The File menu offers each such text as a download, exactly as it was stored, and it can't be discarded.
- A backup that names an office which it lacks is refused. Older work that has no offices opens with one, "Main office".

## What's proved, and what's only tested

Besides rules 1 to 8, these are **proved**.

- Every replay agrees with a stopwatch that goes one minute at a time, in its starts, pauses, stops, restarts, counts, extra time, misses and offices (stopwatch.stet, reading.stet). The stopwatch restates the rules above, so it would share a mistake in them.
- A ledger is worked out from the same ticket and office hours as its round.
- A round is Kept just when it has a target and was stopped with no miss.
- Recording the start or the end of an agreed hold twice changes no verdict, count or miss as of a given time, unless the ticket was solved or reopened in between. Nor does a handover to the office that has the ticket.
- The first clause that fits chooses the target.
- A deadline within the next year is the minute at which the target and its extra time would run out with no more pauses, in the round's office. A paused round's leaves at least the length.
- Each promise's verdict at the playhead's end is the one in the list of tickets.
- A score has the right numbers of kept, missed and open tickets. It's under 100% if one was missed, and 100% if all that are decided were kept.
- Every edit, import and backup leaves the histories in order of time, and no ticket naming an office that isn't there. Removing an office is refused just when it's the main one, or a ticket names it.
- A ticket's rows give the same events whether they're oldest first, from `opened` on, or exactly in reverse.
- A refused edit of a ticket or an event changes nothing, and a valid new event is accepted. Saving a ticket keeps its events, and overwrites no details but those that its form was opened with. Removing an event takes no other with it. An import that keeps the other tickets drops none.

The proofs cover the working out, and not what goes in or comes out. The rest is **only tested**.

- All that's read in is only tested: CSV, older work, typed times, lengths and hours, and the matching of names. So is turning an office's week, holidays and zone into the calendar that the proofs rely on.
- So are saving, Undo, two tabs, that other valid edits are accepted, which history a ticket has after an import, and that adding or removing an office moves no verdict.
- So is all that the page draws, copies and downloads, and that it's for the right ticket, promise, time and zone. That includes the moved verdicts, a score's exact percentage, a ticket's overall verdict when it isn't Missed, and the extra time that's shown.
- In a ledger, so are each line's reason, its kind of uncounted time, which counted minutes are called late, and that a line ends at a handover that's taken back in the same minute.
- So are the page's speed and memory, and that two years is long enough for a replay.

A slow model (slow_model.tests) checks the verdicts, the shares, each extra, the deadlines up to three days ahead, and each minute's office, kind and pauses, on generated histories. It calls none of the code that it checks.

The page checks as it runs that a replay never steps back in time, that it has each office's hours, and the limits on times, shifts and targets. It isn't proved that a replay always finishes.

## Known limits

- **Enter can give a clause the wrong plan.** It takes the highlighted plan, so typing "Pro" can add "Agency Pro", and a name with a comma can add its first part too. Click the plan in the list instead, and check which plans the clause shows.
- **The list of moved verdicts can be wrong.** It leaves out a ticket whose reference changed in the same edit, so change a reference by itself. After you restore a backup or the sample, it can confuse two promises, so go by All tickets then.
- **An import can swap two events with equal times,** such as a pause's start and end. That happens if a spreadsheet sorted the file newest first, or if one row of such a file is out of place. Export the seconds and the offsets if you can.
- **The browser has room for about 5 MB.** With seven rows to a ticket, 8,000 tickets were saved, and 12,000 weren't. If unreadable work takes over half of that room, nothing more is saved until the site's data is cleared.
- **Large casebooks take a few seconds.** Importing 8,000 tickets takes about 3 seconds, and opening the page or editing a promise about 1. Opening took 10 seconds with 365 holidays, and thousands of different plans slow the forms.
- **Of two tabs' saves within a few milliseconds, one can be lost,** since a browser has no lock on its storage.

## The code

    stet test           # runs the tests, some of them in Chromium
    stet test --scripts # also drives the built site, by the scripts in test/
    stet prove          # proves the claims
    stet release        # writes the site to site/dist

In site/src, rules/ has the clocks and chart/ has the axis, both without any state, and rules/proofs/ has the lemmas. saved_work.stet saves the casebook and guards it against other tabs, desk.stet works out the verdicts, navigation.stet keeps which screen is shown, and views/ draws it all.

A ticket and its offices' *calendars* make a *rota*. Replaying that against a promise gives an *account*, which has the rounds and keeps the rota. Every ticket is replayed at each change, a step for each event, but a ledger is worked out only when it's shown. The stopwatch, the readings, the slow model and the spec functions look like copies of the running code. They check it, so keep them apart from it.

The page uses Stet's look, data_table, sortable, panes, undo, uploads and icons, and its dialogs, toasts, tabs, menus, tooltips, shortcuts and comboboxes. Its questions use the dialog and not `confirm`, which has no room for a backup's button. It leaves out extra/zoomable, which enlarges in both directions and pans on a drag, because the chart stretches only its time, and a drag there moves the playhead.
