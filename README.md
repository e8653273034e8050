# Deadline Clock

A customer says that the reply took five days, and the manager says three and a half hours. This page replays the ticket against the support promises, and shows which minutes counted, why the others didn't, and when each promise was broken.

It runs in the browser with no server, and saves your work there. It's written in Stet, whose pages are experimental, and it has only been tried in Chromium.

    stet run --watch    # serves it, and prints its address
    stet test           # runs the tests, some of them in Chromium
    stet test --scripts # also drives the built site, for real times, pixels and storage
    stet prove          # proves the claims
    stet release        # writes the site to site/dist

## Using it

The first visit shows a London office at Easter, with eight tickets to argue about.

- **Replay** draws a strip for each promise. Press Play or drag the chart to see the verdicts as they stood at any minute. Pick a verdict to read its ledger, or to copy it for the customer, dated by the playhead. Edit the history to ask "what if", or to hand the ticket to another office.
- **Promises** says when each clock starts, pauses, stops and restarts. Its clauses choose a target by plan and urgency, and the first that fits wins. A promise can also leave some time on the clock after a pause. After each change, the page lists the verdicts that moved. Undo takes it back.
- **Office hours** adds, renames and removes offices, and has each one's week, holidays and time zone.
- **All tickets** scores each promise, and lists every ticket's strips, and the office that has it now if there are several.
- **File** imports histories as CSV ([an example](site/src/rules/sample.csv)), and downloads the verdicts, the histories or a backup. "Remove all tickets" and "Go back to the sample" each ask first, say what will go, and offer a backup, since Undo doesn't outlast a reload.

The browser has room for about 5 MB of work. With seven rows to a ticket, 8,000 tickets were saved, and 12,000 weren't, and long notes leave room for fewer. The page says when it can't save, and a backup can still be downloaded.

Importing 8,000 tickets takes about 3 seconds, and opening the page or editing a promise about 1, even if all their clocks have run for two years. Holidays add to that: opening took 3 seconds with 60 of them, and 10 with 365.

## The rules, and what's proved

A *round* is one run of a clock from zero. A *hold* is a state that can pause a clock, such as waiting for the customer. *The length* is a promise's "After a pause, leave at least".

These rules are proved for every promise, any offices and every history that's in order of time. The proofs cover the working out, and not what's read in or shown: see "Only tested" below. The files named are in site/src/rules.

1. **A minute is counted at most once per clock.** Each minute of a round is in just one line of its ledger, the counted lines add up to its count, and no two rounds share a minute. No minute counts during a hold that the promise pauses for. Otherwise, a running clock counts every minute that its target allows. A change of target can still move the count, or break the promise, during a pause. (round.stet, replay.stet, ledger.stet)
2. **Closed hours never count toward an office-hours target,** in the count or in the ledger, even after a change of target. Closed means outside the shifts, or on a holiday, of the office that had the ticket in that minute. (calendar.stet, rota.stet, round.stet, ledger.stet)
3. **A later pause never erases a missed deadline.** A count that's over its target plus its extra time is a miss, and one missed round makes the verdict Missed for its promise, its ticket and the score (account.stet, review.stet). While the promise and the office hours stay the same, the miss stays, at the same time (hindsight.stet):
   - when the playhead or the "As of" time moves on;
   - when an event that's later than the miss is saved, on any ticket, whether it's new or was already later;
   - however the events after the miss's minute are added, moved or removed, if the ticket is still judged after that minute;
   - when other tickets are edited, removed or imported. The exception is an import that replaces all the tickets: it can turn "As of" back, and so hide an open ticket's miss.
4. **Each minute belongs to one office, and the shares add up.** Each ledger line has the office that had the ticket in every one of its minutes. An office's share is its counted lines, and the shares add up to the round's count. (rota.stet, ledger.stet)
5. **A handover changes no count or miss from before it.** With it and without it, the verdicts, counts and misses are the same at every earlier place of the playhead. However late the ticket is judged, the misses of earlier minutes are the same, with the same office. (handovers.stet)
6. **Changing an office changes no verdict, count or miss of a ticket that was never there,** whether it's a change of its name, week, holidays or zone (handovers.stet). That adding or removing an office moves no verdict is only tested.
7. **With the length blank, no round has extra time,** and no deadline allows for any (extra_time.stet). That the verdicts and deadlines are then the same as before the page had extra time is only tested.
8. **Extra time changes no round's count,** or the number of rounds, and never causes a miss. (extra_time.stet)
9. **Extra time is given only as a pause ends, and only enough to leave the promise's length.** It has to be the last pause in force, and the round has to have a target, not be missed, and keep running. The round is then left with exactly the length, or had at least that much and gets nothing. Nothing else changes a round's extra time, and a new round has none. (extra_time.stet)

These are proved too:

- **Every replay agrees with a stopwatch that goes one minute at a time** (stopwatch.stet, reading.stet). That covers when a clock starts, pauses, stops and restarts, which holds are in force, each count, each round's extra time, each miss and its office, and the office in which a round ended. The stopwatch restates the rules below, so it would share a mistake in them.
- A round is Kept just when it has a target and was stopped with no miss. So a restarted one never is.
- Recording the start or the end of an agreed hold twice changes no verdict, count or miss as of a given time, unless the ticket was solved or reopened in between. Nor does a handover to the office that has the ticket (doubling.stet).
- The first clause that fits chooses the target. Matching a plan's name is only tested.
- A deadline within the next year is the minute at which the target and its extra time would run out with no more pauses, in the office that has the ticket at the playhead. For a paused round, it leaves at least the promise's length. For an ended round, it's worked out from the end, in the office where it ended.
- Each promise's verdict at the playhead's end is the one in the list of tickets.
- A score has the right numbers of kept, missed and open tickets. It's under 100% if one was missed, and 100% if all that are decided were kept. The exact percentage below 100 is only tested.
- Every edit of the tickets, CSV import and backup leaves the histories in order of time.
- No edit, import or backup leaves a ticket naming an office that isn't there. Removing an office is refused just when it's the main one, or a ticket names it.
- A ticket's rows give the same events whether they're oldest first, from `opened` on, or exactly in reverse.
- A refused edit of a ticket or an event changes nothing. That a valid edit is accepted is proved only for a new event, and otherwise tested.
- Saving a ticket keeps its events, and overwrites no details but those that its form was opened with. Removing an event takes no other with it. An import that keeps the other tickets drops no ticket, though which history each then has is only tested.

**Only tested:**

- *What's read in:* CSV, older work, typed times, lengths and hours, and the rules for offices' names. So is turning an office's week, holidays and time zone into the calendar that the proofs rely on.
- *What's kept:* saving in the browser, Undo, working in two tabs, and asking before tickets are removed. The proofs about edits don't cover these, or that the forms and the CSV keep a text's lines.
- *What's shown:* all that the page draws, copies and downloads, and that it's for the right ticket, promise, time and zone. That includes the list of moved verdicts, a ticket's overall verdict when it isn't Missed, that a target is shown with its extra time, the time and size given for each extra, the offsets in a repeated hour, and that thin days can be seen.
- *In the ledger:* each line's reason, which kind of uncounted time it is, which counted minutes are called late, and that a line ends at a handover that's taken back in the same minute.
- That two years is long enough for a replay, and how much time and memory the page takes.

A slow model (slow_model.tests) checks the verdicts, the shares, each extra, the deadlines up to three days ahead, and each minute's office, kind and pauses, on generated promises, offices and histories. It calls none of the code that it checks.

**Checked at run time:** that a replay never steps back in time, that it's given the hours of each office that it needs, and the limits on times, shifts and targets. It isn't proved that a replay always finishes: it could panic, hang or run out of memory.

## Offices and handovers

These must always hold:

- Each minute of a ticket belongs to exactly one office, and counts toward an office-hours target only if that office is open. The offices' shares add up to the round's count.
- A handover changes no count or miss from before it.
- Changing an office changes no verdict of a ticket that was never there.

And in detail:

- Each office has its own week, holidays and time zone, and all have the same promises. The main one can be renamed but not removed. A new one is open 09:00-17:00 from Monday to Friday, in the main zone, with no holidays.
- Names can't be blank or repeat, and are matched as plans are. Tickets follow a rename. An office can't be removed while a ticket opens in it or is handed to it.
- A ticket opens in the main office unless another is chosen. A handover gives it to an office from that minute on, even during a pause or while it's solved. Counts, targets and pauses carry across, unless the promise starts, stops or restarts when "it's handed over".
- A handover to the office that has the ticket does nothing, though it stays in the history. Of several handovers in one minute, the last gets the minute.
- A minute is open, closed or a holiday by the office that had the ticket then, and that decides which minutes are set aside too.
- A deadline that's still ahead assumes that the ticket stays where it is at the playhead. An ended round's goes by the office that had the ticket as it ended, so the order of events in that minute matters. When a handover itself ends a round, that's the office that gave the ticket up.
- A miss belongs to the office that had the first late minute or, if a change of target broke the promise, the one that had the ticket at that event.
- The form offers a handover, and the page says which office had the ticket, only once there are two offices. No ledger line spans a handover, and a round gives the share of each office that had the ticket during it, even a share of 0m.
- The copy for the customer uses, and names, the zone of the office where the ticket opened. Every other time of a ticket is in the main zone, as is a CSV's time with no offset.
- In a CSV, `handed_over` needs the column `office`. On an `opened` row a blank there means the main office, and other rows ignore it. An unknown office refuses the whole file. The histories' download always has the column, and leaves it blank for a ticket that opens in the main office.
- A backup that names an office which it lacks is refused. Work and backups from before there were offices open with one, "Main office".

## Extra time after a pause

These must always hold:

- With the length blank, every verdict and deadline is as it was before there was extra time.
- Extra time changes no round's count.
- Extra time is given only as a pause ends, and only enough to leave the promise's length.

And in detail:

- A promise may have a length, "After a pause, leave at least", which is typed and limited as a target's is. It's blank in the sample, in a new promise, and in work and backups from before there was one.
- When a round's last pause ends with less than that left, the round gets just enough extra time to leave that much. That happens every time, even if the pause began in the same minute.
- A round that's already missed gets no extra time. It stays Missed, against the target that it had.
- None is given if the same event stops or restarts the clock, or if the round has no target. Starting a stopped clock again isn't the end of a pause.
- A round is judged against its target plus all its extra time, which together may be over 1,000 hours. Extra time counts as the target does, in office hours or around the clock.
- Extra time stays with its round, on top of any new target, and through a stop after which the clock carries on. A new round begins with none.
- Wherever a round's target is shown, it includes the extra time given by then. So a ledger line has the target of its own minutes.
- A paused round's "if resumed now" allows for the extra time that it would get, supposing that the event which resumes it neither stops nor restarts it.
- The explanation and the copy for the customer say when each extra was given, and how much.

## Keeping your work

These must always hold:

- No tab silently erases what another has saved, even after a save has failed.
- A note or subject keeps every line that you didn't change, through an edit, a download and an import.

And in detail:

- When another tab saves, this one takes in that work, and its own earlier changes can no longer be undone or redone. A browser has no lock on its storage, so of two saves within a few milliseconds, one can still be lost.
- A tab that couldn't save keeps its work, offers it as a backup, and tries again at each change. If another tab saves meanwhile, it says so, and saves nothing more until it's reloaded. Its later edits can still be undone.
- A note, a subject and a customer may have several lines. In their fields, Enter saves a text of one line, and adds a line to a longer one. Shift+Enter always adds one.
- An edited text keeps its kind of line break, and one that mixed several kinds gets just one. The spaces around a text of one line are dropped by an import, and by saving a note.

## Smaller rules

- A CSV may be separated by commas, semicolons, tabs or bars. Its first row alone decides which, and nothing inside a quoted cell does.
- An import reads an urgency only from `opened` and `urgency_changed` rows, and ignores one on any other row.
- Time is in whole minutes, from 2000 to 2099, and events in the same minute happen in the order listed. An import lists them by their seconds, and then drops the seconds.
- When a ticket's `opened` row is the last of its rows, and its times never rise from one row to the next, its rows with equal times are read from the bottom up. Otherwise they're read as listed. Each ticket is decided by itself, even where tickets' rows are mixed.
- That can't tell a file that was sorted newest first with its ties left oldest first, as a spreadsheet's sort leaves them. Nor does it see that a ticket is newest first if one row is out of place, or is below `opened` in the same minute. Then a pause's start and end can be swapped, so export the seconds if you can.
- A reply or a pause in the deadline's own minute is in time, even if an import's seconds put it up to 59 seconds later.
- A promise breaks only when more than its target, with any extra time, has counted, so a target that's used up exactly at closing time is due when the office next opens.
- If a change of urgency brings a target that's already overrun, the promise breaks at the change, and not before.
- If a ticket moves from an around-the-clock target to an office-hours one, the closed hours that had counted are set aside. They count again if it moves back.
- Times are shown and typed in the main office's zone. One that the clocks skip is refused. One that they repeat stays on the same side of their change as the time that it's typed over. In a CSV, a repeated hour with no offset is the first, so rows in that hour need offsets to keep their order.
- In the verdicts' download and the copy for the customer, a time that the clocks repeat has its offset from UTC, as in "01:30+0100". No other time there has one, and nor do those on the page.
- Where several spans of a strip share a pixel, it shows late time before counted time, and either before closed hours. In All tickets, days are drawn as one span where the closed hours between them are too thin to see. A ticket's own chart and ledger have every line.
- An event does one thing to a clock at most: a stop comes before a restart, and that before a start. A restart needs a running clock, though a reopening also restarts a stopped one. Reopening a ticket that isn't solved does nothing.
- An agreed hold that ends when none is in force, or begins when one already is, does nothing to any clock, though it stays in the history. Messages and the other events count each time, but for an urgency that's set to what it was.
- Solving a ticket ends its other holds. Time doesn't count while no clause fits.
- Open tickets are judged at the "As of" time, which is never before the latest event, and stays where it is if that event goes. It goes back only when you set it, undo, restore a backup or the sample, or replace all the tickets by an import.
- An import that replaces all the tickets moves the present to their last event, even an earlier one, so an open ticket's miss may no longer show.
- When saving an event or a ticket, or an import that keeps the other tickets, moves the present forward, the page gives the new time. Undo puts it back, and so does "As of" once the late date has been mended or removed.
- A ticket's events have to fall within 366 days of its opening. A target is from 1 minute to 1,000 hours.
- A replay ends at two years from the opening. A ticket whose deadline is later stays Running, and only its own page says why. That takes an office that's open for no more than the target and its extra time in a whole year.
- Plans are matched without regard to case, to spaces at their ends, or to how an accent was typed. One bad row refuses a whole import.
- If saved work can't be read, the page shows the sample and a warning. For as long as the browser holds that work, the File menu offers it as a download, exactly as it was stored. If that has happened more than once, each has an item.
- Unreadable work can't be discarded, so that it can't be lost. If it's over half of what the browser allows, it can't be set aside, and no change is saved until the site's data is cleared.
- Below 1180 pixels, the rules are on a screen of their own. What's typed in them stays in its field as the window crosses that width, and if you're in a field, the rules stay in sight.
- An edit of a ticket or an event that another tab has changed meanwhile is refused.
- A round's explanation, and the copy for the customer, give the deadline that the verdicts' download has. A missed round's is when it was broken, and a paused one gives none.
- A score counts tickets and not rounds, and is rounded down.

## The code

In site/src, rules/ has the clocks and chart/ has the axis, both without any state. rules/proofs/ has the lemmas. desk.stet holds what's saved, and views/ draws it. The scripts in test/ drive the built site.

Every ticket is replayed at each change, so a replay takes a step for each event, and not for each day. Only the tickets on the screen have their ledgers worked out.

The page uses Stet's look, data_table, sortable, panes, undo, uploads and icons, and its dialogs, toasts, tabs, menus, tooltips, shortcuts and comboboxes. Its questions use the dialog and not `confirm`, which has no room for a backup's button. It leaves out extra/zoomable, which enlarges a picture in both directions and pans on a drag. The chart has to stretch only its time, and a drag there moves the playhead.
