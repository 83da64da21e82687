# Hotel Elevator Rush

Direct four elevators through a hotel's morning rush, in real time, before the guests give up and take the stairs. Ten complaints end the shift. Each morning that you survive adds a floor, and surviving Sunday wins.

    stet build
    tmp/main              # new guests each time
    tmp/main --seed 7     # the same guests each time

It needs a terminal of at least 80 columns and 18 rows, and looks best in a taller one.

## Playing

| Key | What it does |
|-|-|
| `A` `S` `D` `F` | Choose a car |
| `L` `B` `1` to `9` `R` | Give it a stop, or cancel one: the lobby, breakfast, a bedroom floor or the roof suite |
| `X` or Backspace | Clear its stops |
| Space or `P` | Start, pause or carry on. Esc, Ctrl-Z and resizing the window also pause |
| Enter | Leave the closing report |
| `Q` | Quit, and print the report. Press it twice if the game is running |

A guest's tag, such as `B▼`, shows where they're going. It turns from green to yellow to blinking red as they wait. Send a car to their floor, and they'll press their own button. A car has six spaces, and sweeps through its stops (`◆`) and its riders' floors (`◇`) in one direction before it turns. Anyone it leaves behind is marked `×` for no room, or `↕` for the wrong way.

| Guest | Spaces | Patience | Fare |
|-|-|-|-|
| Regular | 1 | 20 s | 10 |
| `$` Executive | 1 | 14 s | 20 |
| `###` Luggage cart | 3 | 25 s | 30 |
| `&` Tourist, in a group of 5 to 8 | 1 | 30 s | 10 |

A guest who got on while green tips the whole fare again, and one who was yellow tips half. Surviving adds 50 for each complaint that you stayed short of ten. A morning runs from 7:00 to 10:00, which takes about two and a half minutes, and checkout takes over at about 8:30.

## What's proved

- **Boarding is fair.** When a car takes on guests, each one on its floor gets a turn in arrival order, and gets on exactly if they're going its way and fit. No car is overfilled.
- **Anyone left behind has a true reason,** on every tick that a car's doors are open, and nobody who could have fitted is left. Drawing the reason is only tested.
- **Nobody vanishes or is counted twice.** The guests in the game are exactly those whose time has come, once each, and a trip that has ended stays as it ended. Each row of the report adds up to the guests who came. Printing the rows is only tested.
- **Pausing or resizing costs no patience.** Either one stops the game until you carry on, and during a morning nothing but a tick of a running game changes a guest. Noticing the key or the resize, and the timer that sends the ticks, are only tested.
- **Only a guest who has waited out their patience complains,** and a shift counts as lost exactly when ten have.
- **Surviving adds one floor** on every day but Sunday, and nothing else does.

## What's only tested

How cars move, including that every rider gets to their own floor whatever keys are pressed. Also the mix of guests, the score, the keys and the picture. Robot players check that doing nothing loses, that random keys don't last the week, and that every morning can be won. A script plays the built program on a terminal. Indexes and arithmetic that aren't proved safe are checked at run time.
