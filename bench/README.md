# Measurements
These figures are from main.stet, whose people are all simulated. To repeat them, run `stet build bench/main.stet -o tmp/bench` at the top of the project, and then `tmp/bench`, which takes many minutes. Unless a line says otherwise, the options are the defaults, there are 60 samples a second, and the noise on each axis is 0.2 radii.

## Following
With 4 to 24 choices and noise of up to half a radius, all 1,600 followers got their choice. At 0.8 radii, 788 of 800 did within 10 s. None got a wrong one.

## Following nothing
In an hour with 8 choices, there were no false selections from jitter, random drift or looking around, and 17 from a hand that never stops making smooth loops.

## Stopping
Of 1,000 people who followed a dot at 60 degrees a second, and kept still while its confidence was growing, about three quarters still got it. That was up to 0.7 s after they stopped at 60 or 30 samples a second, and up to 1.7 s at 10.

## Switching dots
Of 1,000 people who switched while the first dot's confidence was growing, all got the second when the centers were 5 radii apart, and at least 994 did at 3 radii. The table is for 1,000 people with all the dots on one orbit. Without noise, 137 to 196 of them got the first dot, all within 1 s.

| Options | Choices | Got the first dot | Got it over 1.2 s after the switch | Latest |
|-|-|-|-|-|
| Default | 8 | 159 | 0 | 0.9 s |
| Default | 24 | 226 | 23 | 2.7 s |
| Hand | 8 | 225 | 33 | 3.1 s |
| Hand | 24 | 260 | 82 | 8.1 s |

## Moving a choice
Each figure is for 1,000 people whose choice moved once before they got it. They all got it, and none got another first. The times are the median and the longest, and would be 2.3 s and 7.5 s with no move.

| The move | Room for 8 | Room for 24 |
|-|-|-|
| Half a radius | 2.3 s, 2.6 s | 7.5 s, 7.7 s |
| 1 radius | 2.4 s, 3.6 s | 7.5 s, 7.8 s |
| 3 radii | 3.3 s, 4.6 s | 10.6 s, 14.7 s |
| 10 radii | 2.9 s, 4.2 s | 9.0 s, 12.6 s |
| The radius doubles | 2.4 s, 3.0 s | 7.5 s, 9.9 s |

This is how many of 1,000 got a choice that kept moving, within 30 s. None got another. With a rest of a window plus the hold between jumps, everyone got theirs.

| The choice | Room for 8 | Room for 24 |
|-|-|-|
| Jumps 1 radius back or forth every 2 s | 1,000 | 1,000 |
| Jumps 3 radii every 2 s | 528 | 0 |
| Jumps 10 radii every 2 s | 1,000 | 0 |
| Scrolls at a quarter of a radius a second | 1,000 | 1,000 |
| Scrolls at 1 radius a second | 1,000 | 0 |
| Scrolls at 3 radii a second | 0 | 0 |

## Processor time
| Room | Time to select | Processor time for an hour of jitter |
|-|-|-|
| 4 | 2.3 s | 0.6 s |
| 8 | 2.3 s | 1 s |
| 12 | 3.4 s | 2 s |
| 16 | 4.8 s | 3 s |
| 24 | 7.5 s | 7 s |

With 8 choices at 1,000 samples a second, an hour takes 10 to 14 s. Giving a list of four again on every frame adds about 0.2 s an hour.
