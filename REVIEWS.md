# Reviews

## 2027-01-06, at aa9bd0d

One small bug. I saw no wrong figure, missed flag, leak between customers or panic.

### What I tried, on the built server

- 60 random histories of about 400 steps, against a model of my own: corrections, amendments,
  withdrawn passes, reviews and acknowledgements. What was accepted, both uncertainties, the flags
  and each reader's paged lists all matched, also after a kill.
- Odd numbers, dates, text, nulls, repeated fields and cursors, and the routes as a stranger, a
  customer, a technician and a manager.
- Twelve callers racing to correct, withdraw, review, acknowledge or use one `Idempotency-Key`.
  Issuing during a failure or a kill. Revoked tokens, and repeated requests, after a restart.
- A journal that's cut short, damaged or missing, and a second server on the same data: each refuses
  to start. A data folder that's reached through a link works.
- A recall of 200,000 certificates, where no request took 3 seconds. Certificates with 300 flags
  each, and a chain 50 wide and 9 deep.

### Bug

1. **A check whose `note` is null is refused.** It's minor, since the reply says what's wrong.
   - Input: as a manager, `POST /standards/:id/checks` with `{"outcome": "failed", "note": null}`.
     A pass does the same.
   - Right answer: 201, as with no `note`. NOTES.md says "A filter, `subject` or `note` that's null
     counts as not sent". An acknowledgement's `note` and a check's `withdraws` do work that way.
     That line came with recalls, but doesn't say that it's only about them.
   - What it did: 400 `note: is null`. Nothing was recorded or flagged, and the next certificate on
     that standard was issued.

### For the owner to decide

1. **May a correction be for another instrument?** Only the customer has to match. I upheld one
   gauge's flag, and corrected its certificate with a new measurement of "another gauge". The flag
   became `replaced` and the recall closed, with nothing done about the first gauge. An amendment
   can change the instrument and the measurement too, even while its standard is out of service.
2. **Should measuring again, to correct a standard's older certificate, make that its current one?**
   B was calibrated twice at 0.05. The first was then corrected by measuring again, at 5.00009.
   New work on B still takes 0.05, though the latest measurement is a hundred times that.
3. **Should a repeated request show today's flags?** With its `Idempotency-Key`, a certificate's
   first reply comes back with `is_flagged` false, though it has been flagged since.
4. **Should a misspelled filter be refused?** `?stat=open` lists all of a recall's certificates,
   where an unknown field in a body gets 400.
5. **Round up, or to the nearest?** This is still open in NOTES.md. 0.061 shows "0.13".

These are settled in NOTES.md and work as it says, but could hurt a customer:

- After an outside certificate was corrected from 0.03 to 3, a customer's certificate on it still
  showed "0.10" expanded, with no flag.
- B was calibrated against A, A passed, and A failed. New work on B was still issued.
- With `STET_MEMORY=64M`, a failure that would flag 35,000 certificates got 507, and work on that
  standard was still issued. Sent again with more memory, it flagged them all.

For whoever runs it: stop the server before replacing its data folder. When I swapped the folder
for a copy, the store took a few seconds to notice and refuse writes. A write that got 201 meanwhile
wasn't in the new folder after a restart.
