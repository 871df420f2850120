# Reviews

## 2027-01-09, of commit 1bdabaa

One bug was found. It errs on the safe side, and nothing was called resilient that wasn't.

Cases start from the shop's settings, on General 8 with 3 zones, unless they say otherwise. A service is written as copies × cores / GiB. Each case was seen on the built page in Chromium.

### Bug: an update with no extra copies adds a machine, and the count is two too high

**Input.** Open the shop, set Surge to 0% and pick 2 zones. Enter these:

| Name | Copies | Cores | GiB |
|-|-|-|-|
| web | 15 | 0.5 | 3 |
| api | 4 | 1 | 2 |
| search | 9 | 0.5 | 12 |
| cache | 4 | 2.5 | 2 |

**The right answer** is 12 machines at $3,360, with a working of 6, 6, 6, 6, 12. The page's own "Pack whole copies" fits all 32 copies on 6 machines. The update has just those copies, so it needs no more, and two zones of 6 survive the loss of either.

**The page** recommends 14 machines at $3,920, with a working of 6, 6, 6, 7, 14. "Roll out an update" shows "+1" beside "Every service is updated in place, with no extra copies." With 12 tried, it says "Not shown to be resilient" and leaves a copy out. Turn off "During an update", and the same 32 copies all fit with either zone down.

README.md lets a large cluster's count be slightly high. But this one is small, the page has already found the tighter packing, and it blames the cost on an update that needs nothing. It's rare: 37 of 128,000 drawn clusters with no surge, of up to 10 services.

### For the owner to decide

README.md names each of these gaps, but they could hurt a user.

1. **Should losing a zone stop the extra copies outside it?** This is README.md's open question, and it's common. With the shop on 10 machines and C down, 1 web and 3 api of the services' own are left out, while all 5 extra copies run. Between updates, all 22 own copies fit on that tab. So it still reads as an outage where a slower update would do, though the ticket puts own copies first "on every tab".
2. **Should an update be able to start on every count that's called resilient?** Take `a` 4 × 2.5 / 3 and `b` 3 × 2 / 16, both surging, on Memory 8 with even zones. That's 6 machines, and 5 tried is "Resilient on 5 machines… even in an update". But between updates with A down, the running machines are drawn with 2 `a`, 3 `b` and 2 `a`, and the extra `a` fits on none. Someone who places their copies as drawn has a stalled update.
3. **May a modest cluster's count be high?** README.md allows it for large ones. These three are rare, and the page does say that a longer search might do better.
   - Take 6 × 0.5 / 2 with no surge, and then 9 × 1.5 / 4, 12 × 2.5 / 3, 2 × 0.75 / 1 and 11 × 0.75 / 12, all surging. That's 18 machines. Add a seventh copy to the first service, and it's 17.
   - Take 2 × 3 / 6 with 1 to stay up, 12 × 0.25 / 0.5, 1 × 3 / 4 that's one to a machine, 11 × 2.5 / 8 and 7 × 2 / 8, all surging. That's 16 machines, and 15 tried is "Not shown to be resilient". Tick "Keep every zone the same size", and it recommends 15.
   - README.md expects a smaller tried count to turn out resilient only above some 300 machines. It happens at 22, where 20 tried is resilient. In 2 even zones, take 1 × 0.5 / 2, 5 × 2 / 1, 3 × 1 / 2, 6 × 2 / 2 (one to a machine), 1 × 0.5 / 16 (no surge), 1 × 0.5 / 12, 8 × 0.5 / 2 (no surge, 4 to stay up), 7 × 1.5 / 2 (3 to stay up), 3 × 2 / 2 (no surge, 1 to stay up) and 3 × 2.5 / 0.5.

### What was tried, and held

- **The proved rules, on the page.** A separate checker read back 6,536 drawings of 178 drawn clusters, at four counts, on every tab, in an update and between them. It checked the limits, the numbers of copies, both settings, own copies first and their sentence, the totals, the cost and the verdict.
- **The rules alone.** About 180,000 drawn clusters were tried at up to 8 smaller counts each. Another 4,800 had extreme amounts, from a thousandth to 10,000, and none panicked.
- **The limits.** With 12 services of 500 copies, with and without settings, and 1 to 30,000 machines tried, no key took over 0.7 seconds. Copies just too large were named, and so they were with 100% overhead.
- **Entering and keeping work.** Odd numbers and names, a double click on Remove, two tabs, a frozen tab, full storage, links with Back and Forward, 260 quick keys in a link, saving a link over one's own cluster and undoing that, and a phone's width.

Only Chromium was tried.
