# Reviews

## 2027-01-09, at 00147f3
I tried the package through callers that aren't committed. All people are simulated. Below, `menu(n)` is `Selector.new` with the ids "0" to "n-1" and a radius of 1, and "hand" is README.md's `Options { slowest: 90, fastest: 180, max_lag: 700ms }`.

These showed nothing wrong:
- 18,000 random lists against a model written from the ticket, with room for up to 29, generated options, and disabled and turning choices. The motions, the refusals and the way that each dot is drawn all agreed.
- Input halfway between two dots, or split 55 to 45, under the default and the hand options, with up to 24 choices. Opposite dots are the exception, below.
- Circles flattened to 0.43, and followers who start late, rest, jump or scroll. None got a wrong choice.
- 200 choices, 1,000 samples a second, a change of 200,000 choices, and times at both ends of a Duration. None was slow or panicked.
- README.md's three programs, through `stet add`. The benchmark matched README.md as far as I ran it, which was into the single moves.

### Bug 1: a follower whose lag changes, within `max_lag`, gets another choice
Samples come every 20 ms from time 0, with no noise, and each is exactly where the one followed dot was `lag` earlier. The lag changes evenly from time 0, and then stays.

| Selector | Follows | Lag | First selection |
|-|-|-|-|
| `menu(8)`, hand | "7" | 0 to 700 ms over 6 s | **"2"** at 6.12 s |
| `menu(8)`, `Options { max_lag: 600ms }` | "2" | 600 to 100 ms over 4.5 s | **"7"** at 4.78 s |
| `menu(12)`, `Options { max_lag: 1s }` | "5" | 100 to 500 ms over 7 s | **"10"** at 7.48 s |

The right answer is the followed choice, or nothing yet. SPEC.md allows for lag, README.md says that `max_lag` is how far the input may trail and to set it generously, and rule 6 in NOTES.md says that following one dot can't be taken for following another. Nothing says that the lag has to be steady.

Over every choice and 60 starting times, the rows went wrong in 40 of 480, 62 of 480 and 88 of 720 runs. With 12 choices, `max_lag: 1s` and a person who catches up from 700 to 100 ms over 7 s, it was 372 of 720. I saw none with the default options and lag within 250 ms, or with up to 4 choices.

### Bug 2: a hand that changes dots can get a third, which it never followed
Use `menu(12)` with the hand options, and one center for all. README.md says that a hand which circles in one place acts like that with any layout. The input is 100 ms behind.
- With no noise, at 25 samples a second from time 0, follow "2" until 8 s and then "0", with every y multiplied by 0.8. **"7"** is selected at 12.76 s. Without the flattening, it's "0" at 15.84 s.
- With round circles, at 30 samples a second, follow "10" from 25 s and "8" from 31.9 s, through `with_noise(inputs, 0.2, 2)` of tests/visitor.tests. **"3"** is selected at 36.2 s. Of 100 seeds, 18 selected a third dot.

The right answer is the second dot, by rule 1 in NOTES.md. README.md warns that the first may still fire, but says "never a third however close they are", for up to 12 choices.

It's rare over all changes: at most 3 in 600 between dots that go the same way, with noise of 0.2 to 0.5 radii, and 8 to 24 choices. I saw none with the default options.

### For the owner to decide
README.md or NOTES.md names each of these gaps, or one like it, and each could hurt a user.
- **A near tie between opposite dots selects one.** With `menu(8)`, a point 50.1% of the way from dot "4" to dot "0" selects "0" at 2.32 s. SPEC.md says that a near tie selects nothing.
- **Equal turns on a shared orbit can select.** With `menu(8)` and turns of 800 ms, 6 of the 28 pairs selected one of the two within 12 s.
- **Input that's too late or too early gets the opposite dot.** With `menu(8)`, following "1" from 500 ms behind selects "5". So does being 250 ms ahead, or just 130 ms ahead with `max_lag: 400ms`. README.md doesn't mention being ahead.
- **Keeping still can select, if the tracker smooths its noise heavily,** despite rule 3. With `menu(8)` at 60 Hz, noise that went twice through `p = 0.9 * p + 0.1 * sample` selected 3 times in 3 hours, and 29 times with 0.95 and 0.05. Noise that wasn't smoothed never did.
- **A dot that was left can fire long after,** on a shared orbit with noise of 0.2 radii: up to 9.2 s in the benchmark. About three quarters of those who stop on the slowest dot, while its confidence grows, still get it.
- **A direction can be refused though the menu fits its room.** `Selector.new` refuses a lone choice that asks for counterclockwise, and two that ask for clockwise. After `Selector.new` with two choices, neither can turn around alone. This is the open question in NOTES.md.
