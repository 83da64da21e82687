# Hotel Elevator Rush

This is a game for the terminal. You direct four elevators through a hotel's morning rush, in real time, and try to reach the guests before they give up, take the stairs and complain. Ten complaints end the shift. Each morning that you survive adds a floor, and surviving Sunday wins.

    stet build
    tmp/main              # new guests each time
    tmp/main --seed 7     # the same Monday each time

A seed gives the same guests only if the same mornings are won and lost, since each new try changes the later mornings too. Nothing is saved between runs.

The game needs a terminal of at least 80 columns and 18 rows, and looks best in a taller one.

## Your first morning

Run `tmp/main --seed 7` in a window of 80 by 24. It opens at Monday's briefing. Behind that are the four shafts on the left, then each floor's key, and then the halls where guests line up.

1. Press Space and `4` together. Space starts the clock, and `4` gives the chosen car, A, a stop on floor 4. A guest comes to that floor with the tag `B▼`, which means that they're going down to breakfast.
2. After 3 seconds, A opens on 4. The guest gets on and presses their own button, so you needn't do anything.
3. At 6.9 seconds, A opens at breakfast. Your score goes from 0 to 20, and `+20` shows in that hall.

Others have lined up by now. To play on, choose another car with `S`, `D` or `F`, and press the key of a floor where someone is waiting. Or press `Q` twice at 7.3 seconds, and the game prints this report:

    Monday at 7:09: you clocked out early
                         Came  Delivered     Stairs   In a car    In line
    Regular guests          5          1          0          0          4
    Executives              0          0          0          0          0
    Luggage carts           0          0          0          0          0
    Tourists                0          0          0          0          0
    Everyone                5          1          0          0          4

    Gave up: 0 no car, 0 no room, 0 wrong way
    Today 20 + bonus 0 + earlier mornings 0 = score 20

## Playing

| Key | What it does |
|-|-|
| `A` `S` `D` `F` | Choose a car |
| `L` `B` `1` to `9` `R` | Give it a stop, or cancel one: the lobby, breakfast, a bedroom floor or the roof suite |
| `X`, Backspace or Ctrl-H | Clear its stops |
| `T` | Ask it to turn around, or take that back |
| Space or `P` | Start, pause or carry on. Esc, Ctrl-Z and resizing the window also pause |
| `1` to `4`, in the workshop | Buy the chosen car a refit, or sell it back |
| Enter | Leave the closing report. It never starts a morning or ends a pause |
| `Q` | Quit, and print the report. It asks first, and pauses, except at Monday's briefing and the report of a won week. A second `Q` then quits, and any other key or a resize takes the question back. Ctrl-C quits at once, prints the report too, and exits with 130 |

A guest's tag, such as `B▼`, shows where they're going. It turns from green to yellow to blinking red as they wait. Send a car to their floor, and they'll press their own button. Riders lose no patience, and you can't cancel their floors. A car has six spaces, and sweeps through its stops (`◆`) and its riders' floors (`◇`) in one direction before it turns. Anyone it leaves behind is marked `×` for no room, or `↕` for the wrong way.

To call a car back for them, first look for a `◆` on their floor, in its shaft or on the car's left edge. If there is one, the car is already keeping that stop for the way back, and pressing the floor's key would cancel it. If there isn't, press that key while the doors are still open, or any time after.

`T` asks the chosen car to serve the stops behind it first, and the rest on the way back. So give it the stop, and then press `T`: it does nothing if the car is parked or has no stop behind it. The car turns at the next floor, or where its doors are open, but it delivers its riders first. If it has a stop where it turns, it opens there, and takes those who are going its new way. Until it turns, the head of its shaft says `turn`, even if you choose another car, pause or resize the window.

A long line is squeezed down to its destinations and marks, with `#` before a cart's and `$` before an executive's. Those who still don't fit are counted as `+N`, which has the worst color among them, and doesn't blink. It's followed by each mark that any of them has, as in `+5×↕`.

| Guest | Spaces | Patience | Fare |
|-|-|-|-|
| Regular | 1 | 20 s | 10 |
| `$` Executive | 1 | 14 s | 20 |
| `###` Luggage cart | 3 | 25 s | 30 |
| `&` Tourist, in a group of 5 to 8 | 1 | 30 s | 10 |

A guest who got on while green tips the whole fare again, and one who was yellow tips half. Surviving adds 50 for each complaint that you stayed short of ten. A morning runs from 7:00 to 10:00, which takes about two and a half minutes, and checkout takes over at about 8:30. Nobody new comes after 10:00, but the shift lasts until the last guest is served or gives up, and those complaints count. You can try a lost morning again, with new guests and without its points.

The report says why guests gave up: by the mark that they showed as they left, or "no car" if they had none.

If the terminal freezes, play can go on unseen for some seconds, since the clock only stops once the buffers on the way to it are full. That took about 11 seconds on a local terminal, and can take longer over SSH.

## The workshop

From Tuesday on, the briefing is also a workshop. The till is the points from the mornings that you've survived, less the price of what you own, and spending never lowers your score. Choose a car, and press a digit to buy it a refit, or to sell that back at full price. Refits last the week, even through a lost morning, and show at the foot of each shaft.

| Key | Refit | Price | Effect on that car |
|-|-|-|-|
| `1` | `↔` Quick doors | 1,500 | Open for 1 s, not 1.5 s |
| `2` | `»` Fast motor | 2,500 | 0.4 s a floor, not 0.6 s |
| `3` | `□` Big cabin | 2,500 | Eight spaces, not six |
| `4` | `☻` Attendant | 6,000 | Finds its own work |

There's one attendant, who moves to another car for free. When that car is parked with no stops and nobody in line on its floor, the attendant sends it to the guest with the least time left, leaving out floors where any car has a stop. Ties go to the lower floor. You can still give and cancel its stops.

## What's proved

The game moves in ticks, twenty to a second. These rules hold on every tick, for all four cars, whatever orders you give and however the cars are refitted.

- **Boarding is fair.** At an open car, the guests on its floor are taken in arrival order. Each gets on exactly if they're going its way, fit, and weren't taken by an earlier car. So nobody gets on ahead of an earlier guest who is going the same way and needs no more room. No car is overfilled.
- **Anyone left behind has a true reason** while doors are open on their floor, and no open car could have taken them. With several open, it's the last one's reason. A car that shuts its doors on them sets off the way that it was showing. Their reason then stays until doors open there again, even if you turn that car around.
- **Nobody vanishes or is counted twice.** Everyone on the morning's schedule comes on time, once, on a floor that the hotel has, and nobody else comes. A trip that has ended stays as it ended. The report's counts are right, and add up to the guests who came. Those who gave up are each counted once, by the mark that they left with.
- **Pausing or resizing costs no patience.** Either one stops the game until you carry on, and so does asking whether to quit. A stopped game takes no orders, and nothing happens to its guests.
- **A guest complains exactly when they've stood in line for all of their patience,** by the game's clock, and a shift is lost exactly when ten have.
- **A guest who gets on is taken to their own floor.** They get on only through open doors on their floor, and off only through open doors at their destination. Their car never turns away from it, and takes at most 2.1 seconds of play for each floor, unless the shift is lost or you quit first.
- **A car doesn't forget a stop.** A running game takes any stop in the hotel. During a morning, the stop goes only when you cancel it or that car opens there. If you give it while the doors are already open there, it stays while anyone is left in line, and goes if the line empties before they shut.
- **Calling a car back doesn't hold its doors.** They shut 1.5 seconds after they opened, or 1 second with quick doors, unless someone is in line and the car is empty with no stop ahead. A stop on its own floor makes no difference.
- **A car that's asked to turn does so as soon as it's at a floor and empty,** unless it's just then shutting its doors on a line. No car turns between floors. A car that turns on a floor where it has a stop opens there, unless its doors were open already.
- **Pressing `T` adds no stop, cancels none and orders no other car.** It asks the chosen car to turn exactly if the game is running, and that car isn't parked, has a stop behind it and hasn't been asked already. Nothing else asks a car to turn. The request ends exactly when the car turns, when it has no stop behind it, at a second `T`, or with the morning.
- **Every morning ends,** within 54 seconds of play after 10:00. You survive exactly if, at 10:00 or later, every guest has been delivered or has given up, with fewer than ten complaints. The report comes at once.
- **Surviving adds one floor and banks the morning's points,** on every day but Sunday. Nothing else adds a floor or banks points.
- **The till never goes below zero.** The till plus the price of your refits always equals the banked points. Buying costs the price above, selling refunds all of it, and moving the attendant is free. A trade goes through exactly if you can pay for it, and otherwise the game records how short you are. It changes only that refit, on that car and on any car that the attendant leaves, and never the score or who comes.
- **Refits change only by a trade in the workshop,** from Tuesday on. The cars always have just the refits that you own, with one attendant at most, and each morning starts with A chosen.
- **The attendant gives a stop exactly when and where "The workshop" says,** and the car sets off on that tick. It never orders another car, never adds a stop while its car has a stop or a rider, and never cancels one. Nothing else adds a stop during a tick.
- **No car leaves its shaft,** and neither drawing up a schedule nor moving the cars and guests can crash the game.

## What's only tested

The proofs are about the game's state. Tests check the rest, and a script plays the built program on a terminal.

- **That a car comes when you call it.** It's proved to keep the stop, but not to get there, or to stop for anyone in line. With random guests and random keys at all four cars, tests check that every stop that's left standing is served. Examples cover the order of a sweep, which way a car turns, and which stops an opening keeps for the way back. Tests also check that a car that turns for `T` serves the stops behind it first, and that a request makes it open nowhere else.
- **That each car moves once in a tick.** When doors shut, and when a car turns for `T`, are proved of the code that moves one car. It's only tested that the game runs that code once a tick for each car, and that nothing else in a tick interferes.
- **The numbers.** The proofs take these from the game: each kind's spaces and patience, a car's spaces, speed and doors' time with and without refits, the ten complaints and the closing time. Tests check those numbers, that there are twenty ticks in a second, and that a fast motor makes its car faster. They also check the number and mix of guests, and what a morning's points come to.
- **The picture.** Tests read it back, for every size of hotel and for a whole week played by the keys. Everyone in line has to be shown on their own floor with their destination, color, reason and any `#` or `$`, or else counted in the right color with their marks beside the count, and every rider has to be in their car. Random lines have to take the best form that fits. Each car has to show its spaces, direction and refits, every stop, and any request to turn. Furniture has to keep clear of the line, use no guest's characters or colors, and differ between the four kinds of room. Examples cover the workshop, the header, the legend, the guests' poses and blinking, and the doors' sliding. The sky and the stairs' steps aren't checked.
- **The keys.** With random keys and resizes, from every stage, `Q` has to quit only when "Playing" says, only Space or `P` may start the clock, and both kinds of Backspace have to do what `X` does.
- **The terminal.** Tests check the options, that the game notices the window's size, that the workshop takes no keys in a window that's too small, that the timer waits for a stalled terminal, and what's printed after `Q` or Ctrl-C.
- **The difficulty.** Robot players check that doing nothing loses, that random keys don't last the week, that every morning can be won, and that a week's refits let a slow player win Sunday. Two robots' scores for a week are written down, so that a change to how the game plays is noticed.

## What's checked at run time

The program checks the picture's sizes, indexes and arithmetic as it runs, and that the score and the clock don't overflow.
