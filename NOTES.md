# Notes

## Open questions about the spec

1. **When does a certificate rely on a standard further up its chain?** We take the moment that the
   standard was used. Say B was calibrated against A, then A passed a check, then a customer's gauge
   was calibrated against B, and then A failed. Nothing is flagged, since A was good when B was
   compared with it, and B can still be used.
2. **Can work be entered late?** We assume not. A certificate or a check counts from when it's
   recorded, and can't be backdated. A good check that's typed in a day late also vouches for that
   day's work.
3. **How far up does expiry reach?** All the way. If the certificate of A that B was calibrated on
   has expired, B can't be used until it's calibrated again, even if A has a newer certificate. Some
   labs only ask that A was in date when B was calibrated.
4. **What does correcting a standard's certificate do to those built on it?** They keep their
   figures and aren't flagged. But no new work is issued on a chain that holds a corrected
   certificate, since its figures are known to be wrong. The spec doesn't list this refusal.
5. **What does an amendment cite if its standard's certificate was corrected by measuring again?**
   We take that for a correction and not a later calibration, so the amendment cites it. Its
   uncertainty may then be lower than its original's, and a failure in either chain flags it. The
   alternative is to refuse it with `corrected_chain`, so that the lab measures the instrument again.
7. **Can a certificate be withdrawn?** We assume not. One that's issued to the wrong customer stays
   readable by them for good, and a correction can't move it. The alternative is to let the manager
   withdraw it, which would hide it from that customer.
8. **What should happen when a failure has more flags than memory can take?** The check is refused
   whole, so the standard stays in service until the manager sends it again with more memory
   (README.md, "Large failures"). A 128 MB server holds over 300,000 small certificates, but can't
   flag 80,000 at once. The alternative is to save the check first and flag in batches, with all
   issuing stopped until that's done. Customers would then see some flags late.

## Rules that must always hold

1. A certificate never understates its doubt. Its uncertainty is the root of the sum of the squares
   of the technician's contributions and of each standard's own uncertainty.
2. When a standard fails a check, every certificate that relied on it since its last good check is
   flagged, however many standards lie between, and no other is. A pass that's been withdrawn never
   counts as a good check again.
3. Nobody issues a certificate, amendments included, on a chain that's expired, flagged or circular.
4. An issued certificate never changes or disappears, and nor does a check.
5. A flag stays until the quality manager reviews it, and the review is kept for good.
6. A customer reads only their own certificates.
7. Only a technician issues a certificate, and only the quality manager records a check.
8. An amendment never escapes a flag. It's refused while its original is flagged, and every failure
   that later flags the original flags it too.

## Other rules

- A standard that fails a check can't be used for new work until it passes one. A new
  certificate for it doesn't put it back in service, and doesn't count as a good check.
- If a standard has no good check, a failure flags all the work that ever relied on it.
- A failure doesn't flag the standard's own certificate.
- A good check lifts no flag, and clearing a standard's flag doesn't clear those further down.
- Each failed check raises its own flags, even on work that was cleared after an earlier failure.
- Checks have no schedule, so a standard that's overdue for one can still be used.
- New work relies on a standard's latest calibration, as it has been corrected.
- A chain is circular if it holds any certificate, old or new, for the standard being calibrated.
- A certificate is in date through the whole of `valid_until`, in UTC by the server's clock. Only a
  correction may be issued with a date that has passed.
- A certificate and the standards that it names must have the same unit, spelled the same way.
  Nothing is converted, and no coverage factor is applied.
- A certificate is corrected at most once. After that, correct the correction.
- A correction is for the same standard or customer as its original. Only an outside certificate
  corrects an outside certificate, and it corrects no other kind.
- A customer gets 404 for anyone else's certificate, including those of the lab's standards. Their
  own shows each standard's name and uncertainty.
- A customer who lists any other subject gets an empty list, and can't tell from the wait how many
  certificates that subject has.
- A certificate names 1 to 50 different standards, and has up to 100 contributions. Names take up
  to 200 bytes, units 40, measurements 4,000, and notes and reasons 2,000.
- People and standards are never removed or renamed, and nobody's role changes. A person leaves by
  losing their token.
