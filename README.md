# Hotel Elevator Rush

Direct four elevators through a hotel's morning rush, in real time, before the guests give up and take the stairs. Ten complaints end the shift. Each morning that you survive adds a floor, and surviving Sunday wins.

    stet build
    tmp/main              # new guests each time
    tmp/main --seed 7     # the same guests each time

It needs a terminal of at least 80 columns and 18 rows, and looks best in a taller one. If the terminal freezes, play can go on unseen for some seconds, since the clock only stops once the buffers on the way to it are full. That took about 11 seconds on a local terminal, and can take longer over SSH.

## Playing

| Key | What it does |
|-|-|
| `A` `S` `D` `F` | Choose a car |
| `L` `B` `1` to `9` `R` | Give it a stop, or cancel one: the lobby, breakfast, a bedroom floor or the roof suite |
| `X` or Backspace | Clear its stops |
| `T` | Ask it to turn around, or take that back |
| Space or `P` | Start, pause or carry on. Esc, Ctrl-Z and resizing the window also pause |
| `1` to `4`, in the workshop | Buy the chosen car a refit, or sell it back |
| Enter | Leave the closing report |
| `Q` | Quit, and print the report. Press it twice if the game is running |

A guest's tag, such as `B▼`, shows where they're going. It turns from green to yellow to blinking red as they wait. Send a car to their floor, and they'll press their own button. A car has six spaces, and sweeps through its stops (`◆`) and its riders' floors (`◇`) in one direction before it turns. Anyone it leaves behind is marked `×` for no room, or `↕` for the wrong way. To call it back for them, press their floor while its doors are still open, or any time after. A stop that its car is in front of shows as a `◆` on the car's left edge.

`T` asks the chosen car to serve the stops behind it first, and the rest on the way back. So give it the stop, and then press `T`: it does nothing if the car is parked or has no stop behind it. The car turns at the next floor, or where its doors are open, but it delivers its riders first. Until it turns, the head of its shaft says `turn`.

A long line is squeezed down to its destinations and marks, with `#` before a cart's and `$` before an executive's. Those who still don't fit are counted as `+N`, which has the worst color among them, and doesn't blink.

| Guest | Spaces | Patience | Fare |
|-|-|-|-|
| Regular | 1 | 20 s | 10 |
| `$` Executive | 1 | 14 s | 20 |
| `###` Luggage cart | 3 | 25 s | 30 |
| `&` Tourist, in a group of 5 to 8 | 1 | 30 s | 10 |

A guest who got on while green tips the whole fare again, and one who was yellow tips half. Surviving adds 50 for each complaint that you stayed short of ten. A morning runs from 7:00 to 10:00, which takes about two and a half minutes, and checkout takes over at about 8:30.

The report says why guests gave up: by the mark that they showed as they left, or "no car" if they had none.

## The workshop

From Tuesday on, the briefing is also a workshop. The till is the points from the mornings that you've survived, less the price of what you own, and spending never lowers your score. Choose a car, and press a digit to buy it a refit, or to sell that back at full price. Refits last the week, even through a lost morning, and show at the foot of each shaft.

| Key | Refit | Price | Effect on that car |
|-|-|-|-|
| `1` | `↔` Quick doors | 1,500 | Open for 1 s, not 1.5 s |
| `2` | `»` Fast motor | 2,500 | 0.4 s a floor, not 0.6 s |
| `3` | `□` Big cabin | 2,500 | Eight spaces, not six |
| `4` | `☻` Attendant | 6,000 | Finds its own work |

There's one attendant, who moves to another car for free. When that car is parked with no stops and nobody in line on its floor, the attendant sends it to the guest with the least time left, leaving out floors where any car has a stop. Ties go to the lower floor. You can still give and cancel its stops.

## What's proved

These hold for every tick that the game runs, with all four cars, whatever orders you give and however the cars are refitted. The proofs stop at the game's state: what reaches the screen, and how a key becomes an order, are only tested.

- **Boarding is fair.** At an open car, each guest on its floor gets a turn in arrival order, and gets on exactly if they're going its way, fit, and weren't taken by an earlier car. So nobody gets on ahead of an earlier guest who is going the same way and needs no more room. No car is overfilled.
- **Anyone left behind has a true reason,** on every tick that doors are open on their floor, and none of the open cars could have taken them. With several open, it's the last one's reason. A car only shuts its doors on them to set off the way that it was showing. After that the reason stays as it was, even if you turn the car around.
- **Nobody vanishes or is counted twice.** The guests in the game are exactly those on the morning's schedule whose time has come, once each, on floors that the hotel has. A trip that has ended stays as it ended. Each count in a row of the report is right, and they add up to the guests who came. So are the three counts of why guests gave up, which add up to those who took the stairs. A guest keeps their mark as they leave. Laying out and printing the report is only tested.
- **Pausing or resizing costs no patience.** Either one stops the game until you carry on, a stopped game takes no orders, and during a morning nothing but a tick of a running game changes a guest. Noticing the key or the resize, and the timer that sends the ticks, are only tested.
- **A guest complains exactly when they've stood in line for all of their patience,** by the game's clock, and a shift is lost exactly when ten have.
- **A guest who gets on is taken to their own floor.** They get on only through open doors on their floor, and off only through open doors at their destination. Their car faces that way throughout, and gets them there in at most 2.1 seconds of play for each floor, unless the shift is lost or you quit first.
- **A car doesn't forget a stop.** A running game takes any stop in the hotel, and during a morning it goes only when you cancel it, when that car's doors open there, or when they were already open there and nobody is left in line. No tick ends with a stop kept at open doors for an empty line. That the car does come back is only tested.
- **Calling a car back doesn't hold its doors.** They shut 1.5 seconds after they opened, or 1 second with quick doors, unless someone is in line and the car is empty with no stop ahead. A stop on its own floor makes no difference. That's proved of a car's turn, and it's only tested that nothing else in a tick touches its doors.
- **A car that's asked to turn does so as soon as it's at a floor and empty,** unless it's just then shutting its doors on a line. That's proved of a car's own part of a tick. No car turns between floors. That it opens only where it would have anyway is only tested.
- **Pressing `T` adds no stop, cancels none and orders no other car.** Nothing else makes a request, and it makes one exactly if the game is running and the chosen car has none, isn't parked and has a stop behind it. During a morning, a request ends exactly when the car turns, has no stop behind it or is asked again. None lasts into another morning.
- **Every morning ends,** within 54 seconds of play after 10:00. It's survived exactly when it's 10:00 or later, everyone who was due has been delivered or has given up, and it isn't lost. The report comes on the tick that it ends.
- **Surviving adds one floor and banks the morning's points** on top of the earlier ones, on every day but Sunday, and nothing else does either. What those points come to is only tested.
- **The till never goes below zero,** and with the price of your refits it always equals the banked points. Buying costs the price above, selling refunds all of it, and moving the attendant is free. A trade goes through exactly if you can pay for it, and otherwise the game records how short you are. It changes only that refit, on that car and on any car that the attendant leaves, and never the score or who comes.
- **Refits change only by a trade in the workshop,** from Tuesday on and in a window that's large enough. The cars always have just the refits that you own, with one attendant at most, and each morning starts with A chosen.
- **The attendant gives a stop exactly when and where the rule above says,** and the car sets off on that tick. Nothing else in a tick adds a stop. So it never orders another car, never adds a stop while its car has a stop or a rider, and never cancels one.
- **No car leaves its shaft,** and neither drawing up a schedule nor moving the cars and guests can panic.

The proofs take their numbers from the game: each kind's spaces and patience, a car's spaces, speed and doors' time with and without refits, the ten complaints and the closing time. Tests check those numbers, that there are twenty ticks in a second, and that a fast motor makes its car faster. No proof says that a car stops for anyone in line.

## What's only tested

- **The picture.** Tests read it back, for every size of hotel and for a whole week played by the keys. Everyone in line has to be shown on their own floor with their destination, color, reason and any `#` or `$`, or else counted in the right color, and every rider has to be in their car. Random lines have to take the best form that fits. Each car has to show its spaces, direction and refits, every stop, and any request to turn. Furniture has to keep clear of the line, use no guest's characters or colors, and differ between the four kinds of room. They also check the workshop, the legend, the blinking, and that open doors are lit. The doors' sliding, the sky and the stairs' steps aren't checked.
- **When cars stop.** With random guests and random keys at all four cars, every stop that's left standing is served. Examples cover the order of a sweep, which way a car turns, when it opens after `T`, and which stops an opening keeps for the way back.
- **The number and mix of guests, the score, the keys and the timer,** which has to wait for a stalled terminal, and what's printed after `Q` or Ctrl-C.
- **The difficulty.** Robot players check that doing nothing loses, that random keys don't last the week, that every morning can be won, that a week's refits let a slow player win Sunday, that without refits one robot's scores are what they were before the workshop, and that without `T` a week of random keys scores what it did before there was one.

A script plays the built program on a terminal.

## What's checked at run time

Sizes, indexes and arithmetic in the picture, and overflow of the score and the clock.
