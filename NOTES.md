# Notes

## Rules that must always hold
1. **Boarding is fair.** When doors open, guests going that way get on in arrival order as long as they fit, and no car is overfilled. A guest who fits may board past a cart that doesn't.
2. **Anyone left behind shows why,** and the reason is true.
3. **Nobody vanishes or is counted twice.** The closing report accounts for every guest.
4. **Pausing or resizing never costs anyone patience.**
5. **Only a guest who has waited out all of their patience complains,** and only too many complaints lose the shift.
6. **A guest who gets on is taken to their own floor,** and is never carried away from it, whatever keys I press.
7. **Surviving earns a taller hotel.** The game is one week long, and surviving Sunday wins.
8. **Calling a car back is never forgotten, and never holds its doors.** A stop that I gave while they were open on that floor stands until I cancel it, the line there empties, or the car has come back.
9. **However long a line is, everyone in it is shown or counted.** Every mark shows on its guest's tag or beside the count that includes them, a cart that's shown looks like a cart, and furniture never hides or resembles a guest.
10. **The till never goes below zero,** and the till plus the price of my refits always equals my earlier mornings' points. Shopping never lowers my score, and never changes which guests come.
11. **Refits change only in the workshop,** which is the briefing from Tuesday on, in a window that's large enough. They last the week, the hotel has one attendant at most, and every rule here holds however the cars are refitted.
12. **The attendant never cancels a stop, never orders another car,** and never adds a stop while its car has a stop or a rider.
13. **Pressing `T` never adds or cancels a stop, and never orders another car.** A car that turns for it on a floor where it has a stop never leaves that floor without having opened there.
14. **Except at Monday's briefing and the report of a won week, `Q` quits only if the key before it was a `Q` that asked.** A sequence that the terminal library drops, as it does the keypad's 5 without Num Lock, isn't a key.

## Other rules
SPEC.md and README.md give the rest.

### Cars
- A car only stops where it's told to or where a rider gets off, but a car with nothing to do opens for guests on its floor.
- If everyone at a stop is going the other way, and the car has further to go, it keeps that stop for the way back. Otherwise a stop that was given before the doors opened is served by that opening, even if the car fills.
- A stop that's kept for the way back, or given while the doors are open there, goes on any tick that they're open and nobody is left in that line. Once they've shut, it stands even if the line empties.
- At the end of a sweep, the first guest in line decides which way the car goes, unless I've asked it to turn.
- If a car's last stop ahead is canceled as its doors shut on a line, it holds them for that line.
- For `T`, the floor that a moving car has just left is behind it, but the one where its doors are open isn't. Until the car turns, guests going its way still get on. It opens where it turns only if it has a stop there, even one that it was keeping for the way back, or would have opened anyway. At open doors it turns once its riders are off and before anyone gets on, and the doors keep their usual time. If `T` comes in their last 50 ms, with someone in line, it turns at the next floor, since turning at once would make their "wrong way" untrue.
- The attendant sees the hotel as the last tick left it, just as I do, and its car sets off on the next tick. So it isn't sent for a guest who gets on another car as they come. If I cancel its stop, the car parks at the next floor, and it may choose the same stop again.

### Guests
- A guest who comes while the doors are open can still get on. If several cars are open, they fill in the order A, S, D, F.
- A guest who was left behind keeps their place, and shows the last car's reason until they leave. That's so even if they're turned away on the very tick that they give up, and the report counts them by it.

### The screen
- A line is drawn in the first of these forms that fits its hall: full tags and then the reasons in words, full tags alone, squeezed tags, or as many squeezed tags as fit before `+N` and its marks, with `×` before `↕`. Each tag keeps a column for its mark, even while it has none.
- The legend always explains the colors, the kinds of guests, `×` and `↕`, even in the smallest window. Monday's briefing explains `◆` and `◇`.
- Every stop shows at all times, even while its car is leaving that floor or coming to it. The arrow on a car's right is never covered.
- A piece of furniture is drawn whole or not at all. It gives way to the line, the reasons' words and points that were just paid.

### The keys and the terminal
- A key or a resize that takes `Q`'s question back also does what it usually does, and a game that `Q` paused stays paused until I carry on. A paste takes it back too. Alt-Q comes as Esc and `Q`, so it never answers the question.
- The workshop opens with A chosen, and says how short the till was until the next car or refit is chosen. A second try at Monday has no workshop.
- In a window that's too small, the game stays paused and says what size it needs. `Q` works there as it does in any other, and its question goes on the top row.
- Once a stalled terminal has stopped the clock, the clock doesn't catch up afterward. The game doesn't ask the terminal to answer its frames.
