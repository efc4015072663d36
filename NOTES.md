# Notes

## Open questions about the spec
- **How do urgency and unmet fraction combine?** Here urgency comes first: a need gets nothing until
  every more urgent one in the same request is met. A weighted blend would give routine needs a
  little sooner, at the cost of critical ones.
- **Is rounding carried upward?** Here it is, as on paper: a region adds up what its districts asked
  for, rounding included, and rounds again. Rounding only the sites' own total would order less.
- **What if the rest never comes?** The spec only says that the shortfall stays open. Here the office
  may close its request, and only then can what's still unmet be combined again.
- **Who may do what?** The spec is silent. Here an admin sets up the places and the items, and each
  site and office has one token.

## Rules that must always hold
1. What's handed out and what's left over add up exactly to the delivery, and each office passes on
   exactly what it was handed.
2. No site gets more than it still needs.
3. Rounding up to cartons never earns anyone a larger share.
4. Nothing is requested twice: a need belongs to only one open combined request, and its shortfall
   stays there.
5. Nobody is passed over for a need that's less urgent, or just as urgent and better supplied, and
   nothing is left over while someone in the request is short.
6. A delivery that's sent again, as after a lost reply, counts once.
7. A place sees only its own records and those of the places under it, and acts only for itself.
