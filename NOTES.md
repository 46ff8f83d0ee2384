# Notes

## Open questions about the spec
- **What does "promised before it is vacant and ready" forbid?** A chain is offered while its tenants still live in their homes, so it's read as a rule about the moving date. An offer further down a chain is conditional on those above it.
- **Does a refusal cost seniority?** The spec only says that a withdrawal doesn't. Here a refusal only keeps the household from being proposed for that same home.
- **What are the association's priority rules?** The spec gives none. Here they're an ordered list of who goes first, and seniority decides among equals.

## Rules that must always hold
1. No household holds two offers, and no home is offered to two households.
2. Nobody is given a moving date before the home is vacant and repainted.
3. The proposed applicant is the highest-ranked eligible one who is still free, and nobody else can be given the offer.
4. Nobody is passed over without a recorded reason.
5. A refusal withdraws every offer that depended on it, and no other.
6. A withdrawn offer never costs its household its place in any queue.
7. A decision that the screen has shown as made is never lost.
