# Reviews

The bugs in the two reviews of 2027-01-06 have since been fixed, and the owner has settled their
questions. NOTES.md and README.md say what holds today.

## 2027-01-06, at aa9bd0d

One small bug. I saw no wrong figure, missed flag, leak between customers or panic.

### What I tried, on the built server

- 60 random histories of about 400 steps, against a model of my own: corrections, amendments,
  withdrawn passes, reviews and acknowledgements. What was accepted, both uncertainties, the flags
  and each reader's paged lists all matched, also after a kill.
- Odd numbers, dates, text, nulls, repeated fields and cursors, and the routes as a stranger, a
  customer, a technician and a manager.
- Twelve callers racing to correct, withdraw, review, acknowledge or use one `Idempotency-Key`.
  Issuing during a failure or a kill. Revoked tokens, and repeated requests, after a restart.
- A journal that's cut short, damaged or missing, and a second server on the same data: each refuses
  to start. A data folder that's reached through a link works.
- A recall of 200,000 certificates, where no request took 3 seconds. Certificates with 300 flags
  each, and a chain 50 wide and 9 deep.

### Bug

1. **A check whose `note` is null is refused.** It's minor, since the reply says what's wrong.
   - Input: as a manager, `POST /standards/:id/checks` with `{"outcome": "failed", "note": null}`.
     A pass does the same.
   - Right answer: 201, as with no `note`. NOTES.md says "A filter, `subject` or `note` that's null
     counts as not sent". An acknowledgement's `note` and a check's `withdraws` do work that way.
     That line came with recalls, but doesn't say that it's only about them.
   - What it did: 400 `note: is null`. Nothing was recorded or flagged, and the next certificate on
     that standard was issued.

### For the owner to decide

1. **May a correction be for another instrument?** Only the customer has to match. I upheld one
   gauge's flag, and corrected its certificate with a new measurement of "another gauge". The flag
   became `replaced` and the recall closed, with nothing done about the first gauge. An amendment
   can change the instrument and the measurement too, even while its standard is out of service.
2. **Should measuring again, to correct a standard's older certificate, make that its current one?**
   B was calibrated twice at 0.05. The first was then corrected by measuring again, at 5.00009.
   New work on B still takes 0.05, though the latest measurement is a hundred times that.
3. **Should a repeated request show today's flags?** With its `Idempotency-Key`, a certificate's
   first reply comes back with `is_flagged` false, though it has been flagged since.
4. **Should a misspelled filter be refused?** `?stat=open` lists all of a recall's certificates,
   where an unknown field in a body gets 400.
5. **Round up, or to the nearest?** This is still open in NOTES.md. 0.061 shows "0.13".

These are settled in NOTES.md and work as it says, but could hurt a customer:

- After an outside certificate was corrected from 0.03 to 3, a customer's certificate on it still
  showed "0.10" expanded, with no flag.
- B was calibrated against A, A passed, and A failed. New work on B was still issued.
- With `STET_MEMORY=64M`, a failure that would flag 35,000 certificates got 507, and work on that
  standard was still issued. Sent again with more memory, it flagged them all.

For whoever runs it: stop the server before replacing its data folder. When I swapped the folder
for a copy, the store took a few seconds to notice and refuse writes. A write that got 201 meanwhile
wasn't in the new folder after a restart.

## 2027-01-06, a second review, at 6a499ea

One new bug, which is of speed and takes a very large customer. I saw no wrong figure, missed flag,
leak, lost data or panic. The code is the same as above, so that review's bug is still there.

### What I tried, where the first review didn't

- 20 random histories that began on the first release (3a64152) and were upgraded to today's, half
  of them by way of 0ac705a and 8ae78ca. Stored fields, flags, recalls, expanded uncertainties and
  5,000 repeated requests were all right. An older release either refused the data or lost nothing.
- A failed check that the disk wouldn't take, a restart with memory full, and starting from twelve
  copies of the data folder that were made during writes.
- A token that's revoked or replaced while its request is half sent, odd `MANAGER_TOKENS`, and one
  `Idempotency-Key` across people and routes.
- Units such as `µm`, `%RH` and `N m` in a recall's filters, unknown fields inside a contribution or
  a subject, odd paths, methods and encodings, and expiry in a time zone where it's already tomorrow.
- Reviewing flags while paging through them, pages of the largest certificates, and reading a large
  recall to its end.

### Bug

1. **A large customer takes minutes to read a recall that staff read in seconds.**
   - Input: issue 100,000 certificates for one customer on one standard, and fail that standard. As
     the customer, `GET /recalls/:id/certificates`, and follow `next` to the end.
   - Right answer: the list in a few seconds. A manager gets the same list in 5 seconds, and the
     customer gets the same certificates from `GET /certificates` in 4.
   - What it did: it listed them all, but took 293 seconds, or 79 with `limit=200`. Twice the
     certificates take over three times as long:

     | Certificates | Manager | Customer |
     |-|-|-|
     | 10,000 | 0.6 s | 5 s |
     | 20,000 | 1 s | 19 s |
     | 50,000 | 2.5 s | 91 s |
     | 100,000 | 5 s | 293 s |

### For the owner to decide

1. **Does the lab have corrections from before there were amendments?** README.md says that they
   count as new work, so one that only mended a typo can escape a flag. On the first release I
   calibrated B against A, issued X on B, gave B an outside certificate, and corrected X. On today's,
   A failed, which flagged X and not its correction. Once X was upheld, the customer's recall closed
   as `replaced`, though nobody had measured again. Likewise, an expired standard that an amendment
   renewed, before that was refused, can still be used.
2. **Should a replacement that has already expired close a recall?** I upheld a flag, and measured
   again with a `valid_until` of 2020-01-01. The recall closed with no acknowledgement, and the
   customer had no sound certificate in date. An outside certificate that's entered under the wrong
   standard settles that standard's upheld flag too, for good.
3. **Should there be a way to undo a mistaken review or failure?** A flag that's cleared by mistake
   gets 409 `already_reviewed`, and only another failure flags that work again. A standard that's
   failed by mistake only goes back into service with a pass, and a later failure then looks back
   only that far.
4. **Should a bulk review refuse a filter in its URL?** The list takes `?subject=`, but
   `POST /recalls/:id/reviews?subject=ACME` ignores it. `expect` caught that, with `count_differs`.
   Sent again with the count from that reply, it cleared another customer's flag too, and showed
   them a reason that named Acme.
5. **Should two standards be able to have the same name?** I registered "Block 7" twice, and failed
   the first. Work on the second wasn't flagged, and more was issued. Neither can be removed.
