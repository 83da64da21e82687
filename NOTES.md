# Notes

## Open questions
- **Does a key that the terminal library can't name count as "any other key" after `Q`?** It drops such a sequence before the game sees it, as it does for the keypad's 5 without Num Lock. So for now that key isn't a key under rule 19: the question stays on the screen, and the next `Q` quits.

## Rules that must always hold
1. **Boarding is fair.** When doors open, guests going that way get on in arrival order as long as they fit, and no car is overfilled. A guest who fits may board past a cart that doesn't.
2. **Anyone left behind shows why,** and the reason is true.
3. **Nobody vanishes or is counted twice.** The closing report accounts for every guest.
4. **Pausing or resizing never costs anyone patience.**
5. **Only a guest who has waited out all of their patience complains,** and only too many complaints lose the shift.
6. **A guest who gets on is taken to their own floor,** whatever keys I press.
7. **Surviving earns a taller hotel.** The game is one week long, and surviving Sunday wins.
8. **A car never forgets a stop that I gave while its doors were open on that floor,** unless I cancel it, the line there empties, or the car has come back.
9. **Calling a car back never holds its doors,** and never carries a rider away from their floor.
10. **However long a line is, everyone in it is shown or counted,** and a cart that's shown looks like a cart.
11. **The till never goes below zero,** and the till plus the price of my refits always equals my earlier mornings' points. Spending never lowers my score.
12. **Refits change only in the workshop,** which is the briefing from Tuesday on, in a window that's large enough. They last the week, and the hotel has one attendant at most.
13. **Shopping never changes which guests come,** and rules 1 to 10 hold however the cars are refitted.
14. **The attendant never cancels a stop, never orders another car,** and never adds a stop while its car has a stop or a rider.
15. **Furniture never hides or resembles a guest.**
16. **Pressing `T` never adds or cancels a stop,** and never orders another car.
17. **If I never press `T`, a week plays exactly as it did before there was a `T`.**
18. **A car that turns for `T` on a floor where it has a stop never leaves that floor without having opened there.**
19. **Except at Monday's briefing and the report of a won week, `Q` quits only if the key before it was a `Q` that asked.**
20. **Every mark that a guest in line has shows on their tag, or beside the count that includes them.**

## Other rules
- A paused game takes no orders, so that pausing can't turn it into a game of turns.
- In a window that's too small, the game stays paused and says what size it needs. `Q` works there as it does in any other, and its question goes on the top row.
- A key or a resize that takes `Q`'s question back also does what it usually does, and a game that `Q` paused stays paused until I carry on. A paste takes it back too. Alt-Q comes as Esc and `Q`, so it never answers the question.
- The workshop opens with A chosen, and says how short the till was until the next car or refit is chosen. In a window that's too small, it takes none of its keys. A second try at Monday has no workshop either.
- The attendant sees the hotel as the last tick left it, just as I do, and its car sets off on the next tick. So it isn't sent for a guest who gets on another car as they come.
- If I cancel the attendant's stop, the car parks at the next floor, and the attendant may choose the same stop again.
- A guest who's turned away on the very tick that they give up is counted by that car's reason.
- While the terminal takes no output, the clock stands still, and it doesn't catch up afterward. The game doesn't ask the terminal to answer its frames.
- Riders lose no patience, and their floors can't be canceled.
- A car only stops where it's told to or where a rider gets off, but a car with nothing to do opens for guests on its floor.
- If everyone at a stop is going the other way, and the car has further to go, it keeps that stop for the way back. Otherwise a stop that was given before the doors opened is served by that opening, even if the car fills.
- A stop that's kept for the way back, or given while the doors are open there, goes on any tick that they're open and nobody is left in that line. Once they've shut, it stands even if the line empties.
- At the end of a sweep, the first guest in line decides which way the car goes, unless I've asked it to turn.
- A car that shuts its doors on a line leaves the way that it was showing. If its last stop ahead is canceled as its doors shut, it holds them for the line.
- `T` asks the chosen car to turn, if it isn't parked and has a stop behind it. That includes the floor that a moving car has just left, but not the one where its doors are open.
- A request ends when the car turns, when it has no stop behind it, or at a second `T`. It outlasts choosing another car, pausing and resizing, but not the morning. It shows for as long as it stands.
- A car that's asked to turn does so at the first floor where it's empty, and keeps its stops. Until then, guests going its way still get on.
- If it has a stop on that floor, it opens there, even if it was keeping that stop for the way back. With no stop there, it opens only if it would have anyway.
- At open doors it turns once its riders are off and before anyone gets on, so it takes those who are going the new way. The doors keep their usual time.
- If `T` comes in the last 50 ms of open doors, with someone in line, the car turns at the next floor. Turning at once would make their "wrong way" untrue, against rule 2.
- A guest who comes while the doors are open can still get on. If several cars are open, they fill in the order A, S, D, F.
- A guest who was left behind keeps their place, and shows the last car's reason until they leave.
- A line is drawn in the first of these forms that fits its hall: full tags and then the reasons in words, full tags alone, squeezed tags, or as many squeezed tags as fit before `+N` and its marks, with `×` before `↕`. Each tag keeps a column for its mark, even while it has none.
- The legend always explains the colors, the kinds of guests, `×` and `↕`, even in the smallest window. Monday's briefing explains `◆` and `◇`.
- Every stop shows at all times, even while its car is leaving that floor or coming to it. The arrow on a car's right is never covered.
- A piece of furniture is drawn whole or not at all. It gives way to the line, the reasons' words and points that were just paid.
- Nobody new comes after 10:00, but the shift lasts until the last guest is served or gives up, and those complaints count.
- A lost morning can be tried again, with new guests and without its points. Nothing is saved between runs.
- A seed gives the same guests each time only if the same mornings are won and lost, since each new try changes the later mornings too.
- Ctrl-C also prints the report, and exits with 130.
