# Reviews

## 2027-01-06, at 5cb19fb: no bug found

### What was tried
- **The built program, on a terminal.** `T` through a pause, a change of car and a window that's too small. 150 quick resizes from 0x0 to 1000x300, random bytes, no color, bad seeds and a pipe. Ctrl-C, Ctrl-S, SIGTERM, SIGSTOP and a hangup. At 30 keys a second, the clock kept its pace at 80x18 and 250x70.
- **210 mornings with random refits, stops and `T`,** over all seven days, with about 6,900 turns on request. Each turn left the car facing one of its stops, and every stop was served once the keys stopped. Samples of the picture, in five sizes of window, matched the guests and the requests.
- **The workshop.** Buying twice, moving the attendant, being short, and selling after a lost morning. The till and the score added up.

### For the owner to decide
Each of these was seen, and is deliberate or already named in README.md or NOTES.md. They're in order of how much they could hurt a player.

1. **`T` doesn't turn a car that has a rider,** though the ticket says "as soon as it can". On Sunday, a guest for the roof gets on A at the lobby at 0 s, as an executive comes to 1. At 3.5 s, as it climbs from 2 to 3, give A 1 and press `T`. Its shaft says `turn`, but it goes on to the roof, and opens on 1 at 15 s. The executive gave up at 14 s. About half of the requests in the random mornings found riders aboard. Turning sooner would carry riders away from their floors. This is the open question in NOTES.md.
2. **A car can turn at one of its stops, and leave a guest who's going its new way.** On Sunday, an executive for the lobby comes to 3 at 0 s. Send A to 3 and the roof, and at 2 s give it the lobby and press `T`. It turns at 3 without opening, goes down empty, passes 3 again on its way up, and opens there at 18.6 s. The executive gave up at 14 s, counted as "no car". Without `T`, they get on at 12.3 s. The ticket does say that it "opens there only if it would have anyway". Should it open in this case?
3. **One `Q` in the workshop ends the week,** and nothing is saved. `Q` is next to the workshop's `A`, `1` and `2`. A running game asks first, but the workshop doesn't.
4. **A frozen terminal costs patience.** With its output unread for 40 s, the game went on unseen for about 7.5 s, which is half of an executive's patience. It carried on without a pause when the terminal came back.
5. **Guests who are counted as `+N` show no reason,** though SPEC.md says that anyone left behind shows why. With four big cabins in 80 columns, a line of 12 guests and 3 carts behind a full car ended in `+4`, with no mark for those four. That line was set up by hand.
6. **A seed's later mornings depend on the tries before them.** With seed 1, losing Monday once changed Tuesday's guests, so two players' weeks may not be comparable.
