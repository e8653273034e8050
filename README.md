# Deadline Clock

A customer says that the reply took five days, and the manager says three and a half hours. This page replays the ticket against the support promises, and shows which minutes counted, why the others didn't, and when each promise was broken.

It runs in the browser with no server, and saves your work there. It's written in Stet, whose pages are experimental, and it has only been tried in Chromium.

    stet run --watch    # serves it, and prints its address
    stet test           # runs the tests, some of them in Chromium
    stet prove          # proves the claims
    stet release        # writes the site to site/dist

## Using it

The first visit shows a London office at Easter, with eight tickets to argue about.

- **Replay** draws a strip for each promise. Press Play or drag the chart to see the verdicts as they stood at any minute. Pick a verdict to read its ledger, or to copy it for the customer. Edit the history to ask "what if".
- **Promises** says when each clock starts, pauses, stops and restarts. Its clauses choose a target by plan and urgency, and the first that fits wins. After each change, the page lists the verdicts that moved. Undo takes it back.
- **Office hours** has the week, the holidays and the time zone.
- **All tickets** scores each promise, and lists every ticket's strips.
- **File** imports histories as CSV ([an example](site/src/rules/sample.csv)), and downloads the verdicts, the histories or a backup.

## Open questions

The brief doesn't settle these, so the page does.

- **Is a target that's used up exactly at closing time missed overnight?** No. A promise breaks only when more than its target has counted, so that one is due when the office next opens.
- **What if a ticket moves from an around-the-clock target to an office-hours one?** The closed hours that had counted are set aside, since they may never count toward such a target. They count again if it moves back.
- **What if a change of urgency brings a target that's already overrun?** The promise breaks at the change, and not before.

## The rules, and what's proved

A *round* is one run of a clock from zero. These are proved for every history, promise and calendar, whenever the replay returns. The claims are in round.stet, replay.stet and calendar.stet, in site/src/rules.

1. **A minute is counted at most once per clock.** A round is cut into stretches that fill it without overlapping, its count takes each counted stretch at most once, and no two rounds share a minute. While any number of pauses are in force, the count stands still. With none, a running clock counts every minute that its target allows. Which pauses and which target are in force is only tested.
2. **Closed hours never count toward an office-hours target,** even after a change of target. Closed means outside the shifts, or on a holiday. Finding the time zone's offsets is only tested.
3. **A later pause never erases a missed deadline,** and nor does any other event that the replay goes on to. A count that's over its target is always recorded as a miss. Carrying that miss through to the verdict on the page is only tested.

It's also proved that a refused edit of a ticket or an event changes nothing.

Everything else is only tested: when a clock starts, stops and restarts (against a model that counts one minute at a time), the choice of clause, deadlines that are still ahead, the ledger, the scores, CSV, and all that the page draws and does. It isn't proved that the code never panics.

## Smaller rules

- Time is in whole minutes, from 2000 to 2099, and imported seconds are dropped. Events in the same minute happen in the order listed.
- Times are shown and typed in the office's zone. One that the clocks skip is refused, and one that they repeat is the first, unless a CSV gives its offset.
- An event does one thing to a clock at most: a stop comes before a restart, and that before a start. A restart needs a running clock, unless the event is a reopening. Reopening a ticket that isn't solved does nothing.
- Solving a ticket ends its other holds. Time doesn't count while no clause fits.
- Open tickets are judged at the "As of" time, which is never before the latest event. An import that replaces all the tickets moves it to their last event.
- A ticket is replayed for 366 days at most, and its events have to fall within them. A target is from 1 minute to 1,000 hours.
- Plans are matched without regard to case. One bad row refuses a whole import.
- A score counts tickets and not rounds, and is rounded down.

## The code

In site/src, rules/ has the clocks and chart/ has the axis, both without any state. desk.stet holds what's saved, and views/ draws it.

The page uses Stet's look, data_table, sortable, panes, undo, uploads and icons, and its dialogs, toasts, tabs, menus, tooltips, shortcuts and comboboxes. It leaves out extra/zoomable, which enlarges a picture in both directions and pans on a drag. The chart has to stretch only its time, and a drag there moves the playhead.
