# Notes

## Rules that must always hold

1. A certificate never understates its doubt. Its uncertainty is the root of the sum of the squares
   of the technician's contributions and of each standard's own uncertainty. New work takes that
   from the standard's latest measurement, as it has been amended or corrected.
2. A certificate shows the same expanded uncertainty to every reader, on every route, for good. It's
   twice its `uncertainty`, rounded up to two significant figures, and never goes into another
   certificate's figures.
3. Nobody issues a certificate, amendments included, on a chain that's expired, flagged or circular.
4. An issued certificate never changes or disappears, even if it went to the wrong customer, and nor
   does a check.
5. When a standard fails a check, every certificate that relied on it since its last good check is
   flagged, however many standards lie between, and no other is. A pass that's been withdrawn never
   counts as a good check again.
6. A flag stays until the quality manager reviews it. A review or an acknowledgement is kept for
   good, and is never overwritten.
7. An amendment never escapes a flag. It's refused while its original is flagged, and every failure
   that later flags the original flags it too.
8. A recall is closed just when each of its flags is cleared, replaced or acknowledged, and it never
   reopens. Measuring one instrument never settles a flag on one with another description.
9. A bulk review or an acknowledgement changes exactly the flags that it selects, all of them or
   none, and never ignores a filter that was sent with it.
10. A customer reads only their own certificates, and learns nothing of anyone else's, even from a
    count.
11. Only a technician issues a certificate, and only the quality manager records a check.

## Other rules

These are the ones that neither SPEC.md nor README.md gives.

Issuing:

- A certificate names 1 to 50 different standards, and has up to 100 contributions. Names take up
  to 200 bytes, units 40, measurements 4,000, and notes and reasons 2,000.
- A unit has to be spelled just as on its standards' certificates. Nothing is converted.
- A certificate is in date through the whole of `valid_until`, in UTC by the server's clock. Only a
  correction may be issued with a date that has passed.
- Expiry reaches all the way up a chain, even past a standard that has a newer certificate. A chain
  is circular if it holds any certificate, old or new, for the standard being calibrated.
- New work is refused for its standards or its chain before its subject or its original, and
  `different_instrument` comes last. An amendment is refused for its subject or its original first.

Corrections:

- Once a certificate has been corrected, only its correction can be.
- A standard's correction that's measured again becomes current even if its date has passed. New
  work on that standard is then refused until it's calibrated again.
- If a standard's certificate was corrected by measuring again, an amendment cites that correction.
  Its uncertainty may then be lower than its original's, and a failure in either chain flags it.
- An amendment's date is compared with that of the certificate that it corrects. So once a
  standard's date has been amended to an earlier one, only measuring again moves it back. The
  correction of an outside certificate may have a later date.

Checks and flags:

- Work and checks count from when they're recorded, and can't be backdated. Checks have no schedule,
  so a standard that's overdue for one can still be used.
- Reliance dates from when the standard was used. If B was calibrated against A before A's last good
  check, A's failure flags neither B's certificate nor the work on B since.
- A new certificate for a standard doesn't count as a good check. If it has no good check, a failure
  flags all the work that ever relied on it. A failure doesn't flag the standard's own certificate.
- A good check lifts no flag, and clearing a standard's flag doesn't clear those further down.
- Each failed check raises its own flags, even on work that was cleared after an earlier failure. So
  a certificate has a separate status in each recall.
- An acknowledgement stays if its certificate is replaced. A flag that's upheld later needs its own.

Requests:

- A body's optional field that's null counts as not sent, and so does an empty filter in a list's
  query. An empty `limit` gets 400.
- A customer gets 404 for the certificates of the lab's standards, though their own shows each
  standard's name and uncertainty. If they list any other subject, they get an empty list, and can't
  tell from the wait how many certificates it has.
- On a recall's routes, a 403 comes before a 404, and doesn't depend on the recall.
- A `subject` that has nothing in a recall matches nothing, whether or not it exists.
- A recall's list of customers keeps those whose flags are all dealt with, and is in the order that
  they were added. The lab's own standards aren't on it.
- On a bulk review or an acknowledgement, a `?` with nothing after it isn't a query parameter.
- A manager's acknowledgement without `subject` or `note` gets 400.
- A person leaves by losing their token, and stays on the list of people.
