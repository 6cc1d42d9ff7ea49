# Notes

## Open questions
SPEC.md is a short brief. These are the readings that were chosen, and that the owner should confirm.

- **How large is a mixed zone?** The spec gives no formula. Each section of a line has a set size,
  and a zone grows to that size as it enters the section, out of the batch behind it.
- **What if the meters disagree?** Real ones drift, but the batches have to add up exactly. A reading
  whose liters in and out differ is refused, and the controller settles the difference first.
- **Should a reading that overfills a tank be refused?** It is accepted, with a warning. The fuel has
  already moved, and a truck loading that's entered late shouldn't stop the line being tracked.

## What must always hold
1. The batches in a line add up exactly to its volume, and no liter of a batch is lost or made up.
2. One batch never overtakes another.
3. A terminal draws only what is passing it.
4. A mixed zone goes only to a tank that's allowed to take that mixture, and a pure product only to
   a tank of that product. That holds for what's recorded and for what's projected.
5. A reading counts once or not at all, even if it's sent twice or two are sent together.
6. A shipper sees only their own batches, and an operator only their own terminal.
