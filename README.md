# Hotel Elevator Rush

Direct four elevators through a hotel's morning rush, in real time, before the guests give up and take the stairs. Ten complaints end the shift. Each morning that you survive adds a floor, and surviving Sunday wins.

    stet build
    tmp/main              # new guests each time
    tmp/main --seed 7     # the same guests each time

It needs a terminal of at least 80 columns and 18 rows, and looks best in a taller one. If the terminal freezes, play can go on unseen for some seconds, since the clock only stops once the buffers on the way to it are full. That took about 11 seconds on a local terminal, and can take longer over SSH.

## Playing

| Key | What it does |
|-|-|
| `A` `S` `D` `F` | Choose a car |
| `L` `B` `1` to `9` `R` | Give it a stop, or cancel one: the lobby, breakfast, a bedroom floor or the roof suite |
| `X` or Backspace | Clear its stops |
| Space or `P` | Start, pause or carry on. Esc, Ctrl-Z and resizing the window also pause |
| Enter | Leave the closing report |
| `Q` | Quit, and print the report. Press it twice if the game is running |

A guest's tag, such as `B▼`, shows where they're going. It turns from green to yellow to blinking red as they wait. Send a car to their floor, and they'll press their own button. A car has six spaces, and sweeps through its stops (`◆`) and its riders' floors (`◇`) in one direction before it turns. Anyone it leaves behind is marked `×` for no room, or `↕` for the wrong way. To call it back for them, press their floor while its doors are still open, or any time after.

A long line is squeezed down to its destinations and marks, with `#` before a cart's and `$` before an executive's. Those who still don't fit are counted as `+N`, which has the worst color among them, and doesn't blink.

| Guest | Spaces | Patience | Fare |
|-|-|-|-|
| Regular | 1 | 20 s | 10 |
| `$` Executive | 1 | 14 s | 20 |
| `###` Luggage cart | 3 | 25 s | 30 |
| `&` Tourist, in a group of 5 to 8 | 1 | 30 s | 10 |

A guest who got on while green tips the whole fare again, and one who was yellow tips half. Surviving adds 50 for each complaint that you stayed short of ten. A morning runs from 7:00 to 10:00, which takes about two and a half minutes, and checkout takes over at about 8:30.

## What's proved

These hold for every tick that the game runs, with all four cars, whatever orders you give. The proofs stop at the game's state: what reaches the screen, and how a key becomes an order, are only tested.

- **Boarding is fair.** At an open car, each guest on its floor gets a turn in arrival order, and gets on exactly if they're going its way, fit, and weren't taken by an earlier car. So nobody gets on ahead of an earlier guest who is going the same way and needs no more room. No car is overfilled.
- **Anyone left behind has a true reason,** on every tick that doors are open on their floor, and none of the open cars could have taken them. With several open, it's the last one's reason. A car only shuts its doors on them to set off the way that it was showing. After that the reason stays as it was, even if you turn the car around.
- **Nobody vanishes or is counted twice.** The guests in the game are exactly those on the morning's schedule whose time has come, once each, on floors that the hotel has. A trip that has ended stays as it ended. Each count in a row of the report is right, and they add up to the guests who came. Laying out and printing the rows is only tested.
- **Pausing or resizing costs no patience.** Either one stops the game until you carry on, a stopped game takes no orders, and during a morning nothing but a tick of a running game changes a guest. Noticing the key or the resize, and the timer that sends the ticks, are only tested.
- **A guest complains exactly when they've stood in line for all of their patience,** by the game's clock, and a shift is lost exactly when ten have.
- **A guest who gets on is taken to their own floor.** They get on only through open doors on their floor, and off only through open doors at their destination. Their car faces that way throughout, and gets them there in at most 2.1 seconds of play for each floor, unless the shift is lost or you quit first.
- **A car doesn't forget a stop.** A running game takes any stop in the hotel, and during a morning it goes only when you cancel it, when that car's doors open there, or when they were already open there and nobody is left in line. No tick ends with a stop kept at open doors for an empty line. That the car does come back is only tested.
- **Calling a car back doesn't hold its doors.** They shut 1.5 seconds after they opened, unless someone is in line and the car is empty with no stop ahead. A stop on its own floor makes no difference. That's proved of a car's turn, and it's only tested that nothing else in a tick touches its doors.
- **Every morning ends,** within 54 seconds of play after 10:00. It's survived exactly when it's 10:00 or later, everyone who was due has been delivered or has given up, and it isn't lost. The report comes on the tick that it ends.
- **Surviving adds one floor and banks the morning's points** on top of the earlier ones, on every day but Sunday, and nothing else does either. What those points come to is only tested.
- **No car leaves its shaft,** and neither drawing up a schedule nor moving the cars and guests can panic.

The proofs take their numbers from the game: each kind's spaces and patience, a car's six spaces, its speed and its doors' time, the ten complaints and the closing time. Tests check those numbers, and that there are twenty ticks in a second. No proof says that a car stops for anyone in line.

## What's only tested

- **The picture.** Tests read it back, for every size of hotel and for a whole week played by the keys. Everyone in line has to be shown on their own floor with their destination, color, reason and any `#` or `$`, or else counted in the right color, and every rider has to be in their car. Random lines have to take the best form that fits. They also check the legend, the blinking, and that open doors are lit. The doors' sliding and the scenery aren't checked.
- **When cars stop.** With random guests and random keys at all four cars, every stop that's left standing is served. Examples cover the order of a sweep, which way a car turns, and which stops an opening keeps for the way back.
- **The number and mix of guests, the score, the keys and the timer,** which has to wait for a stalled terminal, and what's printed after `Q` or Ctrl-C.
- **The difficulty.** Robot players check that doing nothing loses, that random keys don't last the week, and that every morning can be won.

A script plays the built program on a terminal.

## What's checked at run time

Sizes, indexes and arithmetic in the picture, and overflow of the score and the clock.
