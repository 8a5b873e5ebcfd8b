# Notes

## Open questions about the spec
- **Who should get a reminder?** The spec doesn't say. It goes to customers who have probably
  drifted away, starting with those whose loss costs most. Order histories can't show whom a
  reminder would actually bring back.
- **What about refunds?** A negative amount is refused, since a refund isn't a purchase and the file
  doesn't say which order it undoes. Analysts net them off first.
- **Does every reminder cost the same?** It's taken to.

## Rules that must always hold
1. Orders after the cutoff never influence the fit.
2. Longer silence never raises a customer's chance of being active.
3. The contact list never costs more than the budget, to the cent.
4. Nobody who opted out is on the list.
5. Nobody who was contacted too recently is on the list, and nobody is on it twice.
6. A row that can't be read stops the run. It's never skipped or guessed at.
