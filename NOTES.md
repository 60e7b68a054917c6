# Notes

## Rules that must always hold

1. A certificate never understates its doubt. Its uncertainty is the root of the sum of the squares
   of the technician's contributions and of each standard's own uncertainty.
2. When a standard fails a check, every certificate that relied on it since its last good check is
   flagged, however many standards lie between, and no other is. A pass that's been withdrawn never
   counts as a good check again.
3. Nobody issues a certificate, amendments included, on a chain that's expired, flagged or circular.
4. An issued certificate never changes or disappears, and nor does a check.
5. A flag stays until the quality manager reviews it, and the review is kept for good.
6. A customer reads only their own certificates, and learns nothing of anyone else's, even from a
   count.
7. Only a technician issues a certificate, and only the quality manager records a check.
8. An amendment never escapes a flag. It's refused while its original is flagged, and every failure
   that later flags the original flags it too.
9. A recall is closed just when each of its flags is cleared, replaced or acknowledged, and it never
   reopens.
10. A bulk review or an acknowledgement changes exactly the flags that it selects, all of them or
    none, and never overwrites an earlier one.
11. A certificate shows the same expanded uncertainty to every reader, on every route, for good.
    It's twice its `uncertainty`, rounded up to two significant figures.
12. An expanded uncertainty never goes into another certificate's figures.
13. New work on a standard takes its uncertainty from the standard's latest measurement, as that has
    been amended or corrected.
14. A bulk review or an acknowledgement never ignores a filter that was sent with it.
15. Measuring one instrument never settles a flag on one with another description.

## Other rules

The owner has settled these:

- Reliance dates from when the standard was used. If B was calibrated against A before A's last good
  check, A's failure flags neither B's certificate nor the work on B since.
- Work and checks count from when they're recorded, and can't be backdated.
- Expiry reaches all the way up a chain, even past a standard that has a newer certificate.
- Correcting a standard's certificate flags nothing, and closes the chains that hold it.
- A certificate isn't withdrawn, even if it was issued to the wrong customer.
- A failure is saved whole or refused whole.
- If a standard's certificate was corrected by measuring again, an amendment cites that correction.
  Its uncertainty may then be lower than its original's, and a failure in either chain flags it.
- An amendment mustn't renew a standard without measuring. An amendment of a standard's certificate
  can't have a later `valid_until` than its original. A customer's may be amended to any date.
- The manager's correction of an outside certificate may have a later date than its original.
- Each failed check that flagged anything is a recall, and a certificate has a separate status in
  each recall that flags it. A customer's view of one is worked out from their own certificates.
- Acknowledging lifts no flag. It never changes, and stays if the certificate is replaced. A flag
  that's upheld later needs its own.
- The expanded uncertainty is rounded up.
- A repeated request shows its first reply, without later flags.
- A list ignores a query parameter that it doesn't know.
- A correction from before there were amendments counts as new work.
- A replacement settles a flag even if it has expired.
- A review or a failed check can't be undone.
- Two standards may have the same name.

The rest are the builder's:

- A standard that fails a check can't be used for new work until it passes one. A new
  certificate for it doesn't put it back in service, and doesn't count as a good check.
- If a standard has no good check, a failure flags all the work that ever relied on it.
- A failure doesn't flag the standard's own certificate.
- A good check lifts no flag, and clearing a standard's flag doesn't clear those further down.
- Each failed check raises its own flags, even on work that was cleared after an earlier failure.
- Checks have no schedule, so a standard that's overdue for one can still be used.
- A standard's correction that's measured again becomes current even if its date has passed. New
  work on that standard is then refused until it's calibrated again.
- A chain is circular if it holds any certificate, old or new, for the standard being calibrated.
- A certificate is in date through the whole of `valid_until`, in UTC by the server's clock. Only a
  correction may be issued with a date that has passed.
- A certificate and the standards that it names must have the same unit, spelled the same way.
  Nothing is converted.
- A request that's repeated with its `Idempotency-Key` shows the expanded uncertainty, even if its
  first reply was from before certificates had one.
- A certificate is corrected at most once. After that, correct the correction.
- A correction is for the same standard or customer as its original. Only an outside certificate
  corrects an outside certificate, and it corrects no other kind.
- Measuring again is refused for its standards, its chain or `already_corrected` before it's refused
  for `different_instrument`.
- A customer gets 404 for anyone else's certificate, including those of the lab's standards. Their
  own shows each standard's name and uncertainty.
- A customer who lists any other subject gets an empty list, and can't tell from the wait how many
  certificates that subject has.
- An amendment's date is compared with that of the certificate that it corrects. So once a
  standard's date has been amended to an earlier one, only measuring again moves it back.
- A body's optional field that's null counts as not sent, and so does an empty filter in a list's
  query. An empty `limit` gets 400.
- On a bulk review or an acknowledgement, a `?` with nothing after it isn't a query parameter.
- A manager's acknowledgement without `subject` or `note` gets 400.
- A `subject` that has nothing in a recall matches nothing, whether or not it exists.
- On a recall's routes, a 403 comes before a 404, and doesn't depend on the recall.
- A recall's list of customers keeps those whose flags are all dealt with, and is in the order that
  they were added. The lab's own standards aren't on it.
- A certificate names 1 to 50 different standards, and has up to 100 contributions. Names take up
  to 200 bytes, units 40, measurements 4,000, and notes and reasons 2,000.
- People and standards are never removed or renamed, and nobody's role changes. A person leaves by
  losing their token.
