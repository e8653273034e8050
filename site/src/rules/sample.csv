ticket,time,event,urgency,plan,customer,note
1042,2026-04-02 15:10,opened,normal,Business,Harbor & Finch,Invoices export with the wrong tax rate
1042,2026-04-04 11:30,customer_wrote,,,,"Two days and not a word. You promised us four hours!"
1042,2026-04-07 10:40,asked_customer,,,,Could you send one of the invoices?
1042,2026-04-07 11:30,sent_to_supplier,,,,Raised with the tax data provider.
1042,2026-04-07 15:00,customer_wrote,,,,Three are attached.
1042,2026-04-08 10:00,supplier_answered,,,,Their April rates went out late.
1042,2026-04-08 11:00,urgency_changed,high,,,The quarter closes on Friday.
1042,2026-04-08 12:15,agent_replied,,,,We've found the cause.
1042,2026-04-08 16:00,solved,,,,Rates corrected and invoices reissued.
1035,2026-03-29 00:40,opened,urgent,Enterprise,Nightjar Freight,Scheduler stalls as the clocks go forward
1035,2026-03-29 02:25,agent_replied,,,,"It looks like 1h 45m, but the clocks skipped an hour."
1035,2026-03-29 06:10,solved,,,,
1038,2026-03-30 09:20,opened,high,Business,Pellam Dental,Reminders aren't being sent
1038,2026-03-30 10:05,agent_replied,,,,We're looking into it.
1038,2026-03-31 11:00,asked_customer,,,,Which clinics are affected?
1038,2026-04-01 14:00,customer_wrote,,,,"All of them, as we said on Monday."
1038,2026-04-01 15:00,solved,,,,
1040,2026-03-31 16:00,opened,urgent,Enterprise,Orrery Bank,Single sign-on fails for some staff
1040,2026-03-31 16:20,agent_replied,,,,
1040,2026-04-01 09:30,urgency_changed,normal,,,A workaround is in place.
1040,2026-04-02 14:00,solved,,,,Certificate renewed.
1044,2026-04-07 09:30,opened,normal,Business,Tansy Studio,Uploads stop at 99%
1044,2026-04-07 11:00,agent_replied,,,,
1044,2026-04-08 14:00,solved,,,,Timeout raised.
1044,2026-04-09 10:00,reopened,,,,It's happening again.
1044,2026-04-09 12:00,agent_replied,,,,
1044,2026-04-09 16:00,solved,,,,The proxy was at fault.
1046,2026-04-08 13:00,opened,normal,Enterprise,Calder Hospitals,"Reports are slow, then fail"
1046,2026-04-08 13:01,auto_replied,,,,We've received your request.
1046,2026-04-08 13:40,assigned,,,,
1046,2026-04-08 15:30,urgency_changed,urgent,,,Now no report loads at all.
1046,2026-04-08 15:45,agent_replied,,,,
1046,2026-04-08 19:20,solved,,,,Index rebuilt.
1047,2026-04-09 09:15,opened,normal,Business,Wren & Daughters,Move our data to the EU region
1047,2026-04-09 10:00,agent_replied,,,,
1047,2026-04-09 11:30,hold_began,,,,They'd like to wait until after stocktaking.
1048,2026-04-09 14:20,opened,low,Free,Ida Marsh,How do I change my logo?
1048,2026-04-09 14:21,auto_replied,,,,We've received your request.
