# Reviews

## 2027-01-06, at 5cb19fb: no bug found

### What was tried
- **The built program, on a terminal.** `T` through a pause, a change of car and a window that's too small. 150 quick resizes from 0x0 to 1000x300, random bytes, no color, bad seeds and a pipe. Ctrl-C, Ctrl-S, SIGTERM, SIGSTOP and a hangup. At 30 keys a second, the clock kept its pace at 80x18 and 250x70.
- **210 mornings with random refits, stops and `T`,** over all seven days, with about 6,900 turns on request. Each turn left the car facing one of its stops, and every stop was served once the keys stopped. Samples of the picture, in five sizes of window, matched the guests and the requests.
- **The workshop.** Buying twice, moving the attendant, being short, and selling after a lost morning. The till and the score added up.

### For the owner to decide
Each of these was seen, and is deliberate or already named in README.md or NOTES.md. They're in order of how much they could hurt a player.

1. **`T` doesn't turn a car that has a rider,** though the ticket says "as soon as it can". On Sunday, a guest for the roof gets on A at the lobby at 0 s, as an executive comes to 1. At 3.5 s, as it climbs from 2 to 3, give A 1 and press `T`. Its shaft says `turn`, but it goes on to the roof, and opens on 1 at 15 s. The executive gave up at 14 s. About half of the requests in the random mornings found riders aboard. Turning sooner would carry riders away from their floors. This is the open question in NOTES.md.
2. **A car can turn at one of its stops, and leave a guest who's going its new way.** On Sunday, an executive for the lobby comes to 3 at 0 s. Send A to 3 and the roof, and at 2 s give it the lobby and press `T`. It turns at 3 without opening, goes down empty, passes 3 again on its way up, and opens there at 18.6 s. The executive gave up at 14 s, counted as "no car". Without `T`, they get on at 12.3 s. The ticket does say that it "opens there only if it would have anyway". Should it open in this case?
3. **One `Q` in the workshop ends the week,** and nothing is saved. `Q` is next to the workshop's `A`, `1` and `2`. A running game asks first, but the workshop doesn't.
4. **A frozen terminal costs patience.** With its output unread for 40 s, the game went on unseen for about 7.5 s, which is half of an executive's patience. It carried on without a pause when the terminal came back.
5. **Guests who are counted as `+N` show no reason,** though SPEC.md says that anyone left behind shows why. With four big cabins in 80 columns, a line of 12 guests and 3 carts behind a full car ended in `+4`, with no mark for those four. That line was set up by hand.
6. **A seed's later mornings depend on the tries before them.** With seed 1, losing Monday once changed Tuesday's guests, so two players' weeks may not be comparable.

## 2027-01-06, at 37b85da: one small bug

This review looked where the one above didn't.

### What was tried
- **Two whole weeks on the built program,** in real time, at 80x18 and 120x40, by a robot that read only the screen. It shopped each day, and lost one Wednesday on purpose. The reports, the till and the printed score added up, the clock kept its pace, and memory stayed under 4 MB.
- **Other terminals and keys.** Eleven values of `TERM`, with 256 colors, 16 and none. Arrows, function keys, Alt, control keys, a paste and a slow link. Ctrl-Z, `bg` and `fg` in a real shell, with a resize while it was suspended, and SIGTSTP from outside.
- **The gaps that README.md names.** In 280 mornings with random refits and keys, every floor took its time, and no doors shut early. Of 42,623 openings, 32 ran late, by one tick, as doors that are held for a line would. Each score matched one worked out from README.md. The longest that a stop stood was 46 s, against 24 s in 540 mornings with no `T` or random keys.
- **14,000 schedules.** Each had the guests and groups that its briefing promises. Groups had 5 to 8 guests, and none came before checkout.

### Bugs
1. **Backspace does nothing on a terminal that sends it as Ctrl-H.**
   - Input: a terminal whose Backspace is the byte 0x08, with its erase character set to match, and `TERM` as `vt100` or `xterm-256color`. Run `tmp/main --seed 7`, and press Space, `3`, `4` and Backspace.
   - The right answer: A has no stops. README.md says that "`X` or Backspace" clears them, and 0x08 is Backspace in the terminfo of a vt100 or a vt220.
   - What it did: both stops stayed. `X` clears them, and so does a Backspace that's sent as 0x7f, as most terminals do.

### For the owner to decide
Each of these was seen, and could fairly be wanted. They're in order of how much they could hurt a player.

1. **Calling a car back as README.md says can cancel its return.** On Monday, a guest for 2 gets on A at the lobby at 0 s, as a guest for the lobby comes to 2. Give A 2 and 4. It opens on 2 going up, marks that guest `↕` and keeps the stop. README.md says "To call it back for them, press their floor", but pressing `2` now cancels that stop, and they give up at 20 s. With no key, they're delivered at 12 s. The `◆` on the car's edge is the only warning.
2. **Enter twice at the report skips the workshop.** The first leaves the report, and the second starts the morning, with no way back to the shop until it ends. With 0.1 s between them, Tuesday began with all 3,170 points unspent. Neither README.md nor the workshop says that Enter starts a morning.
3. **Alt-Q ends a running week without asking,** though README.md says that `Q` takes two presses. A terminal sends it as Esc and `Q`, which pauses and then quits. Nothing is saved.
4. **A slow link slows the game almost to a stop, and nothing says why.** At 80x24, choosing a car sends about 10 KB. With two orders a second for 24 s, the clock should reach 7:30. It reached 7:05 at 30 KB a second, and stayed at 7:00 at 10 KB a second. It costs no patience, and follows NOTES.md's rule for a terminal that takes no output.
5. **Without color, a restless guest can look like a calm one.** Only the body's pose tells them apart, and a floor needs three rows to show it. With `NO_COLOR` at 80x18, guests who had just come and one who had waited 10 s looked alike.

On item 5 of the last review: `+N` is rare in play. In 180 robot mornings from Friday to Sunday, no line outgrew an 80-column hall without big cabins. With four of them, a line did in seven mornings, and in one its last guest had a reason that `+N` would hide.
