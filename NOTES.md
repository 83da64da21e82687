# Notes

## Open questions
- **May a guest board past a luggage cart that doesn't fit?** The spec says that guests "get on in arrival order as long as they fit". Here everyone gets a turn in arrival order, and one who doesn't fit is passed over and keeps their place in line. The other reading stops boarding at the cart, which sends a car away with room in it while people who'd fit are left standing.
- **Does the hotel grow forever?** Every floor needs a key of its own and a row of a 24-row terminal, so here the game is one week long. Each morning that's survived adds a floor, and surviving Sunday wins.

## Rules that must always hold
1. **Boarding is fair.** When doors open, guests going that way get on in arrival order as long as they fit, and no car is overfilled.
2. **Anyone left behind shows why,** and the reason is true.
3. **Nobody vanishes or is counted twice.** The closing report accounts for every guest.
4. **Pausing or resizing never costs anyone patience.**
5. **Only a guest who has waited out all of their patience complains,** and only too many complaints lose the shift.
6. **A guest who gets on is taken to their own floor,** whatever keys I press.
7. **Surviving earns a taller hotel.**
