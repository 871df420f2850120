# Reviews

## 2027-01-09, of commit 1bdabaa

One bug was found. It errs on the safe side, and nothing was called resilient that wasn't.

Cases start from the shop's settings, on General 8 with 3 zones, unless they say otherwise. A service is written as copies × cores / GiB. Each case was seen on the built page in Chromium.

### Bug: an update with no extra copies adds a machine, and the count is two too high

**Input.** Open the shop, set Surge to 0% and pick 2 zones. Enter these:

| Name | Copies | Cores | GiB |
|-|-|-|-|
| web | 15 | 0.5 | 3 |
| api | 4 | 1 | 2 |
| search | 9 | 0.5 | 12 |
| cache | 4 | 2.5 | 2 |

**The right answer** is 12 machines at $3,360, with a working of 6, 6, 6, 6, 12. The page's own "Pack whole copies" fits all 32 copies on 6 machines. The update has just those copies, so it needs no more, and two zones of 6 survive the loss of either.

**The page** recommends 14 machines at $3,920, with a working of 6, 6, 6, 7, 14. "Roll out an update" shows "+1" beside "Every service is updated in place, with no extra copies." With 12 tried, it says "Not shown to be resilient" and leaves a copy out. Turn off "During an update", and the same 32 copies all fit with either zone down.

README.md lets a large cluster's count be slightly high. But this one is small, the page has already found the tighter packing, and it blames the cost on an update that needs nothing. It's rare: 37 of 128,000 drawn clusters with no surge, of up to 10 services.

### For the owner to decide

README.md names each of these gaps, but they could hurt a user.

1. **Should losing a zone stop the extra copies outside it?** This is README.md's open question, and it's common. With the shop on 10 machines and C down, 1 web and 3 api of the services' own are left out, while all 5 extra copies run. Between updates, all 22 own copies fit on that tab. So it still reads as an outage where a slower update would do, though the ticket puts own copies first "on every tab".
2. **Should an update be able to start on every count that's called resilient?** Take `a` 4 × 2.5 / 3 and `b` 3 × 2 / 16, both surging, on Memory 8 with even zones. That's 6 machines, and 5 tried is "Resilient on 5 machines… even in an update". But between updates with A down, the running machines are drawn with 2 `a`, 3 `b` and 2 `a`, and the extra `a` fits on none. Someone who places their copies as drawn has a stalled update.
3. **May a modest cluster's count be high?** README.md allows it for large ones. These three are rare, and the page does say that a longer search might do better.
   - Take 6 × 0.5 / 2 with no surge, and then 9 × 1.5 / 4, 12 × 2.5 / 3, 2 × 0.75 / 1 and 11 × 0.75 / 12, all surging. That's 18 machines. Add a seventh copy to the first service, and it's 17.
   - Take 2 × 3 / 6 with 1 to stay up, 12 × 0.25 / 0.5, 1 × 3 / 4 that's one to a machine, 11 × 2.5 / 8 and 7 × 2 / 8, all surging. That's 16 machines, and 15 tried is "Not shown to be resilient". Tick "Keep every zone the same size", and it recommends 15.
   - README.md expects a smaller tried count to turn out resilient only above some 300 machines. It happens at 22, where 20 tried is resilient. In 2 even zones, take 1 × 0.5 / 2, 5 × 2 / 1, 3 × 1 / 2, 6 × 2 / 2 (one to a machine), 1 × 0.5 / 16 (no surge), 1 × 0.5 / 12, 8 × 0.5 / 2 (no surge, 4 to stay up), 7 × 1.5 / 2 (3 to stay up), 3 × 2 / 2 (no surge, 1 to stay up) and 3 × 2.5 / 0.5.

### What was tried, and held

- **The proved rules, on the page.** A separate checker read back 6,536 drawings of 178 drawn clusters, at four counts, on every tab, in an update and between them. It checked the limits, the numbers of copies, both settings, own copies first and their sentence, the totals, the cost and the verdict.
- **The rules alone.** About 180,000 drawn clusters were tried at up to 8 smaller counts each. Another 4,800 had extreme amounts, from a thousandth to 10,000, and none panicked.
- **The limits.** With 12 services of 500 copies, with and without settings, and 1 to 30,000 machines tried, no key took over 0.7 seconds. Copies just too large were named, and so they were with 100% overhead.
- **Entering and keeping work.** Odd numbers and names, a double click on Remove, two tabs, a frozen tab, full storage, links with Back and Forward, 260 quick keys in a link, saving a link over one's own cluster and undoing that, and a phone's width.

Only Chromium was tried.

## 2027-01-09, a second review, of commit bb78d4c

One more bug was found, and it loses saved work. The bug above is still there, since no code has changed. Cases are written as above, and each was seen on the built page in Chromium.

### Bug: Back after saving a link loses one's own cluster, while the page says that it's untouched

**Input.**

1. Open the shop and press "Copy link". Rename `web` to `mine`, so that you have a cluster of your own.
2. Open the link in a new tab, and press "Save it in place of mine". It doesn't ask first, but Undo is on, and would bring `mine` back.
3. Press the browser's Back, as someone might who had meant to press "Back to mine" beside it.
4. Press "Back to mine".

**The right answer** is that `mine` can still be had, by Undo at least. Back changes nothing that's saved, the page hasn't been reloaded, and README.md keeps a link's cluster apart from one's own. Nor should the page say that a cluster is untouched just after replacing it.

**The page** looks at step 3 as if the save had been taken back. The link's notice returns, and says "your own is untouched". But Undo is now off, and step 4 shows the link's cluster, with `web`. Undo is still off, and `mine` is nowhere in the browser's storage. Forward in place of step 4 ends the same way.

**It also breaks a promise.** With `mine` saved, pick an example and agree to "Replace", whose dialog says "You can undo that until you leave or reload the page." Open a link in the same tab, which doesn't reload it, and press "Back to mine". Undo is off, and `mine` is gone.

### For the owner to decide

1. **May the order of the services change the count?** In 4 zones, take 2 × 1 / 12, 11 × 2 / 1, 7 × 0.1 / 2 (no surge), 4 × 0.5 / 4, 4 × 1.5 / 2 and 2 × 0.5 / 1 (no surge), with the rest surging. That's 10 machines at $2,800, and "General 16 saves $560". Enter the same rows in reverse, and it's 8 at $2,240, and the cheapest. So the third question above reaches a cluster of 30 copies, which pays a quarter more. The line under the working warns of it, but the saving and the size table don't. Reversing the rows changed 38 of 50,000 drawn clusters.
2. **How high is "slightly high"?** README.md's worst case is 7 machines of 354. Services that were cut from 64 nearly full machines are packed on 72, so the count is 108 where 96 would do. The page does give 64 as its bound, and real needs seldom fit so well. None of these surge, and each line fills its machines evenly:
   - 18 machines: 162 × 0.219 / 0.466, 324 × 0.204 / 1.322 and 252 × 0.121 / 0.1
   - 19 machines: 247 × 0.223 / 0.107, 133 × 0.268 / 0.6 and 285 × 0.17 / 1.586
   - 9 machines: 63 × 0.095 / 3.325, 171 × 0.035 / 0.064 and 18 × 3.006 / 2.45
   - 18 machines: 270 × 0.163 / 0.07, 198 × 0.098 / 0.763 and 288 × 0.238 / 1.246
3. **May a tab fit in an update, and not between updates?** README.md names only the reverse. Take 3 × 1 / 6 (2 to stay up, one to a machine), 7 × 0.5 / 4 (4 to stay up, one to a machine), 12 × 3 / 0.5 (8 to stay up), 9 × 4 / 16 (1 to stay up) and 3 × 4 / 4, of which only the last surges. That's 23 machines. With 22 tried and B down, "All 35 copies fit". Turn off "During an update", and it "leaves out 1 of 34 copies". That was 4 tabs in 50,000 drawn clusters, and never at a count that's called resilient.
4. **Should the drawing show in a high-contrast theme?** With forced colors, every machine's bars and the services' swatches are blank. The figures can still be read.

### What was tried, and held

- **Stale drawings.** There were about 5,000 random clicks and keys, with popovers, sorting, examples, Undo and Redo. After every ten, the answers were the same as on a freshly loaded page, and nothing panicked.
- **The rules, one against another.** In 130,000 drawn clusters, 80,000 of them with even zones, a smaller count that was called resilient always held between updates too. In the other 50,000, one more machine never made a resilient count fail, and a setting that the drawing already kept never added a machine.
- **Large clusters with settings on.** None of 18,000 panicked, or was more than 6% above the search's own floor. On the page, with 12 services and up to 6 zones, no key took over half a second.
- **The browser.** Storage that's refused, coming back to the page after another tab's change, "Copy link" over plain HTTP, links with text added or cut off, each column's sorting, pasted numbers and dark mode.

Only Chromium was tried, and printing and screen readers weren't checked.
