# Servers With One Zone Down

A web page that counts the machines a cluster needs after system overhead, rolling updates and the loss of a zone, and shows the capacity that's left stranded. It runs in the browser, with no server.

Enter your services, and pick a machine size and a number of zones. The page draws every machine with its copies, shows the working from the naive total to the count, and compares the cost on 18 sizes and one of your own. Take each zone down with the tabs, click a machine for its sums, or try a smaller count to see which copies are left out. Fields take `250m` and `512Mi` as well as decimals. Your inputs are saved in the browser, and "Copy link" shares them.

    stet run --watch    # serves it at http://127.0.0.1:8080
    stet test           # runs the tests, some of them in Chromium
    stet prove          # proves the claims
    stet release        # writes the site to site/dist

It's written in Stet, whose pages are experimental. It has only been tried in Chromium.

## Keeping copies apart

Each service has two settings. Both start off, and a cluster with neither is planned for room alone.

- **Must stay up** is how many of its own copies must still be running at the instant that any one zone is lost, before anything restarts. An update's extra copies don't count, and may go in any zone.
- **One to a machine** means that no machine ever has two of its copies, extra ones included, even after a zone is lost. At a count that's too small, a copy with no place is left out.

The recommended count keeps both, and so does any larger one. A lost zone's copies all still restart, in the gaps if there are too few spare machines. The working's steps ignore the settings until a last one, "Keep copies apart", which never takes a machine away.

The most that can stay up is the copies less a zone's share of them, rounded up. If you ask for more, the count keeps that most up, the verdict is "Not resilient" and names the service, and the size table says that no size is resilient.

Each lost zone's tab shows how many of each service's copies stayed up, and marks any with none or too few. Only a setting changes the verdict. Stranded capacity is worked out from the drawing, and ignores the settings.

## When a count is too small

During an update, the services' own copies come first, on every tab. An extra copy is given a place only if no own copy that's left out, of any service, could have had it, or could have had the place of several extra copies on that machine. Extra copies still take whatever room remains. With all zones up, an update leaves out no more own copies than the same count does between updates. A tab on which every copy fits isn't rearranged.

A drawing that leaves out extra copies and no others says "Every service has all of its own copies, so only the update has to wait." Such a count still isn't resilient.

Losing a zone doesn't stop the extra copies outside it. That's a decision: they keep their places, even where a lost own copy is left out. So on a lost zone's tab, own copies come first only for the spare machines and the gaps.

## The rules, and what's proved

These are proved for every answer that's given, in site/src/rules, comparison.stet and scene.stet. A search proposes the packings, and isn't proved. So a count may be higher than it needs to be, unless the page says that none could be lower.

**The count**

- **Every recommended count comes with a packing of whole copies that exceeds no machine's limits.** It has exactly the services' own copies and their update's extra ones. Between updates, it has exactly their own. On each machine, they need no more processors or memory than the overhead leaves.
- **A copy that's too large for the machine is named.** The services named are exactly those that don't fit after overhead. If there are none, there's a count. A copy is called too large for every size exactly when it fits on none that's offered.
- **No machine is added for zone loss beyond what the packing needs.** Any smaller count would have fewer machines left than the packing uses, when its largest zone is lost. If the zones are kept even, that's any smaller even count. Only keeping copies apart adds more, and even zones stay even.
- **No packing could use fewer machines than the page's bound,** which is the figure under the working. With a setting on, that figure is for the whole count, and for even zones if they're kept even.
- **The working adds up to the recommended count.** Its first two steps are the fewest machines that hold the totals, before and after overhead. The next two count the machines of actual packings, without the extra copies and with them. Where there are extra copies, it isn't proved that no tighter packing would close the difference.
- **An update with no extra copies adds no machine,** and the count follows from the packing in "Pack whole copies".

**Losing a zone**

- **A count is called resilient only if, in an update, it fits with each zone removed in turn, and every service has as many staying up as was asked.** With two zones or more, the recommended count and any larger one are resilient, unless too much was asked. With one zone, no count is. A tried count names every service that has too few staying up.
- **A count is said not to fit, or not to be resilient, only if no layout would.** Otherwise the page says only that this layout fails.
- **When a zone is lost, the copies outside it stay put,** at any count. If there are enough spare machines, each lost machine's load moves whole to one of them, and no other running machine changes. Between updates at the recommended count or above, or on one that's called resilient, there have to be enough spares for the update too.
- **No drawing has two copies of a "One to a machine" service on one machine,** at any count and on any tab, in an update or between them.
- **The recommended count and any larger one keep up as many copies as were asked,** in an update and between them. That's checked on every call, so a faulty search would give no answer and not a false one. No layout could keep up more than the page calls possible. That it aims for that most when too much is asked is only tested.

**Updates, and counts that are too small**

- **On any count that's called resilient, starting an update moves no running copy,** on any tab. The same goes for the recommended count and any larger one, resilient or not. The extra copies all find room beside the running ones, unless the only zone is down.
- **A copy is left out only if no running machine, as it's drawn, has a place for it.** Another arrangement might leave out fewer.
- **Own copies come before extra ones.** No own copy is left out that would fit on a machine in place of that machine's extra copies. The exception is a lost zone's tab, where the extra copies that were already running in other zones keep their places. With all zones up, an update leaves out no more own copies than the same count does between updates. Nothing is rearranged where every copy fits.
- **The page says that only the update has to wait exactly when some extra copies are left out, and no own ones.** Such a count isn't resilient.

**Stranded capacity and cost**

- **What's called stranded can't be used** by any further copies of the services, while those that are there stay put. That covers a machine's figure, the cluster's and the size table's. The table's is for the recommended count, in an update with all zones up. A machine's parts, and a cluster's, add up to the whole.
- **Each size's count and cost are its own.** Its count is for these services on that size, its cost is that count times its price, and its row in the table has those figures. No size's recommended count costs less than the cheapest's.
- **A size's price is the one that was entered for it, or follows from the prices of a core and a GiB.** Only the custom size can have one entered. Without one, its price is rounded up to a whole cent, and it's compared only while it's picked.

These are only tested.

- **That the search always ends with an answer.**
- **How tight the packing and the bound are.** A poor search can waste machines or say "might fit" too often, but can't overfill a machine or give a false bound. Both are compared with trying every packing, on problems of a dozen copies or so. On large ones, tests see that the bound passes its check.
- **How few machines keep copies apart.** For up to three services of three copies each, the count is compared with trying every layout, and has always been the fewest. On larger problems, tests see that it's close to the search's own floor.
- **That neither the order of the services nor their names changes a count or a cost,** with or without settings. The searches take the services in an order of their own, by their needs, copies and settings. Tests shuffle and rename drawn services, and compare the working and the verdict on each smaller count. Drawings may differ.
- **Some of the lesser figures.** Those are the cost beside each step of the working, that no step takes machines away, and how a cluster's total is split between overhead, spare and free room, and running and extra copies.
- **That the drawing shows with forced colors.** test/forced_colors.py measures its pixels in Chromium, in a light theme and a dark one. It needs Python, and `stet test --scripts` runs it.
- **Everything on the page.** The proofs stop at the values that the views are given. They don't cover reading the fields, whether a price was entered, passing the inputs and the right packing to the rules, the drawing, its marks, which sentence is shown, the saving from a cheaper size, undo, links or saved inputs. Page tests read the figures back and compare them with answers worked out by hand.

## What it decides where the brief is silent

- The count is for the worst moment, when a zone is down and every service that surges is being updated. A surge is rounded up to whole copies for each service.
- Overhead is a fixed amount and a share of each machine, added together.
- Machines are all one size, and are dealt to the zones in turn. When a zone is lost, its machines' loads move whole to spare ones, and the other copies stay put. If a count that's being tried has too few spares, the other lost copies go in any gaps that they fit, those that need the most processors first. If that leaves an own copy out, the extra copies that restarted give their places up, and take what's left after the own ones. With a setting on, the recommended count may have too few spares as well, and where those gaps would leave a copy out, the search's own restart is drawn.
- At the recommended count or above, and on a smaller one that's called resilient, the drawing between updates is the update's without its extra copies, so a machine that held only those is spare. It may use more machines than the working's "Pack whole copies", which is the tight packing. Any other count is drawn with the tight packing, and an update may not be able to start from that.
- If the update's packing would leave an own copy out with all zones up, the own copies are drawn where they are between updates, and the extra ones go in the gaps, those that need the most processors first. Nothing picks the own copies so that the fewest are left out. With a zone down, an update may leave out more of them than the same tab does between updates.
- On a count that isn't resilient, a tab may fit in an update and not between updates, since the two moments are packed separately.
- With a setting on, a smaller count is drawn with the copies shared out between the zones that have machines. If that leaves more of them out than a tight packing does with all zones up, the tight one is drawn, and fewer may stay up. A copy that's left out doesn't count as staying up. A tab is marked if too few stay up, even where every copy fits.
- With a setting on, the line under the working says whether the count is known to be the fewest. Its bound doesn't see which copies can share a machine once they're spread, so it may say that a longer search might find a smaller count where none would, and call such a count "not shown to be resilient".
- Asking for too much isn't refused, even if it's more than the service has copies. The size table's counts and "Cheapest" are then for keeping the most up.
- With one zone, the count has no spare machines and is marked as not resilient.
- Stranded capacity is what no further copies of your services could use on a working machine, because the other resource runs out first. A machine can strand both, if some services are short of one and the rest of the other. A gap that's smaller than any copy needs is counted apart, and so are empty machines.
- The stranded figure may err low, and never high. Where a whole copy fits in a gap, part of another counts as use too. So a gap with cores for 1.94 copies of 4 GiB has 7.76 GiB free, though copies could use only 4, and the stranded figure is that much lower.
- The search needn't find the fewest machines, since a quick answer matters more. It usually does, but a count of any size may be high, and not always slightly. The page says whenever its packing may not be the tightest, but the size table and "Cheapest" don't.
  - A cluster of about 20 machines can be one or two high. A smaller tried count can turn out resilient at that size too, such as 20 where 21 are recommended, or 16 in place of 18 in even zones.
  - A nearly perfect fit can be missed by almost an eighth. The services in REVIEWS.md that were cut from 64 full machines get 107, where 96 would do.
  - With a setting on, and above some 300 to 1,000 machines, depending on the zones, the count relies on spares alone.
- Mebibytes are rounded up, by less than a thousandth of a GiB for each copy, which errs on the safe side. So 64Mi is 0.063, and 128 such copies take two machines of 8 GiB and not one. The answers and proofs are for the rounded figure, which the field shows.
- It keeps a service's copies apart only where a setting asks it to, and doesn't limit disks, ports or a machine's number of copies. A real scheduler may pack less tightly.
- A cluster that comes in a link is kept apart from your own until you save it. Changes to it go in the address, so a reload or Back keeps them.
- Your own cluster keeps every step of its Undo and Redo until you leave or reload the page, wherever links, Back and Forward take you. Only another tab's change ends them, since Undo would erase it. While a link is shown, Undo changes only the link's cluster, and those steps end when you leave that link.
- If the saved cluster can't be read, the page shows the shop, with a notice that stays until it's dismissed or something is changed. Dismissing it leaves the saved text alone, so the notice is back at the next visit. A sound link has no notice until "Back to mine".
- An example replaces all of the inputs, prices included. The page asks first, unless they're an example that hasn't been changed.
- The custom size starts with no price entered. A price that's entered, even 0, stays as it is when the size or the other prices change, and keeps the size in the comparison until the field is emptied. In an older link or save, the price counts as entered if the custom size was in its comparison.
- With forced colors, as in a high-contrast theme, the bars, swatches and lamps keep their own colors, in a frame of the theme's, since a theme has too few to tell 12 services apart. Everything else follows the theme.
- The starting prices are illustrations, and no provider's list.
- There can be 12 services of 500 copies each. Every size is packed again at each key, which took under a tenth of a second for a few services, and about 0.7 seconds at those limits, or about a second with settings on.

## The code

| In site/src | |
|-|-|
| rules/ | The proved rules. Start at plan.stet. For a count that's too small, start at moments.stet. The lemmas for bound.stet, own_first.stet and uptime.stet are in proofs/. |
| search/ | Two greedy rules, and a cutting-stock relaxation for when they fall short of the bound. `search_order`, in rules/workload.stet, keeps the rows' order out of them. For the settings, start at apart.stet, which shares a packing out between the zones and then squeezes it onto fewer machines. |
| sheet.stet, drill.stet | The state: the inputs, and the situation that's drawn. |
| views/ | The views, each with its styles. |
| the other files | Plain functions between the rules and the views. |

The page uses Stet's look, data table, tabs, menus, dialog, tooltips, toasts, icons and undo. The services aren't in the data table's `grid`, because that keeps an edit only at Enter or Tab, and here the answer follows each key. The working and a machine's sums are short lists in a fixed order, with nothing to sort or filter, so they aren't data tables either.
