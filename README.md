# Servers With One Zone Down

This web page tells you how many machines a cluster needs after system overhead, rolling updates and the loss of a zone. You enter your services, and pick a machine size and a number of zones. It draws every machine with its copies, shows the capacity that's left stranded, and compares the cost on 18 sizes and one of your own. It runs in the browser, with no server.

## What its words mean

- A **service** is a program that runs as several **copies**, each of which needs the same cores and memory. A copy can't be split between machines.
- A **zone** is a separate site, all of whose machines can be lost at once.
- **Overhead** is the part of each machine that the system keeps for itself.
- A service's **own copies** are the ones that you enter. The totals under the drawing call them "Running copies".
- A service **surges** if an update starts new copies before it stops the old ones. Those are its **extra copies**, and the **surge** says how many there are, as a percentage of its own.
- A **packing** puts every copy on a machine. A **gap** is the room that's left on a machine, and a **spare** machine has no copies at all.
- The **count** is the number of machines, and the **working** is the list of steps that leads to it from the naive total.
- A count is **resilient** if it can lose any one zone, even during an update.
- Capacity is **stranded** if no further copies of your services could use it, because the machine's other resource runs out first.

## Run it

You need Stet, whose pages are experimental. The page has only been tried in Chromium.

    stet run --watch    # serves it at http://127.0.0.1:8080
    stet test           # runs the tests, some of them in Chromium
    stet prove          # proves the claims
    stet release        # writes the site to site/dist

## Size a cluster

The page first opens with an example of an online shop. Here is how to size a service of your own.

1. Press "Examples", pick "Start with no services", and press "Add a service".
2. Name it `api`, and give it 10 copies of 2.5 cores and 4 GiB. Fields take `2500m` and `4096Mi` too. Leave the rest as it is, with General 8 machines in 3 zones and a surge of 25%.

The page recommends **11 machines, at $3,080 a month**, and the working says why.

| Step | Machines | Why |
|-|-|-|
| Add it all up | 4 | The copies need 25 cores, and a machine has 8. |
| Subtract the overhead | 4 | Each machine has 7.35 cores left. |
| Pack whole copies | 5 | Only two copies fit on a machine. |
| Roll out an update | 7 | The update starts 3 extra copies. |
| Lose a zone | 11 | Zones of 4 + 4 + 3 leave 7 machines when the largest is down. |

3. Click machine A1 for its sums. It has too few cores left for a third copy, so 21.4 GiB of its memory is stranded.
4. Pick the tab "A down". The page says "All 13 copies fit on the 7 machines running."
5. Lower the count above the drawing to 10. That's "Not resilient on 10 machines", and one extra copy is left out.
6. Look beside the cost, where "Compute 4 saves $760". That size has less memory to strand.

Your inputs are saved in the browser, and "Copy link" shares them.

## What's proved, and what's only tested

The rules below that are listed as proved hold for every answer that's given. They cover the packings, when a count is called resilient, which copies are left out, the stranded figures and the costs. The search that proposes a packing isn't proved. So a count is safe, but it may be higher than it needs to be, unless the page says that none could be lower.

The rules that are listed as decided are choices made where the brief is silent. Take them as only tested, along with these.

- **The search always ends with an answer.**
- **The packing and its bound are usually tight.** A poor search can waste machines or say "might fit" too often, but can't overfill a machine or give a false bound. Tests compare both with trying every packing of a dozen copies or so. On large problems, they see that the bound passes its check.
- **Few machines are used to keep copies apart.** For up to three services of three copies each, tests try every layout, and the count has always been the fewest. On larger problems, they see that it's close to the search's own floor.
- **The lesser figures are right.** Those are the cost beside each step of the working, that no step takes machines away, and how a cluster's total is split between overhead, spare and free room, and own and extra copies.
- **The page shows what the rules give.** The proofs stop at the values that the views are given. They don't cover reading the fields, whether a price was entered, passing the inputs and the right packing to the rules, the drawing, its marks, which sentence is shown, the saving from a cheaper size, Undo, links or saved inputs. Page tests read the figures back, and compare them with answers worked out by hand.
- **The drawing shows with forced colors.** test/forced_colors.py measures its pixels in a light theme and a dark one. It needs Python and Chromium, and `stet test --scripts` runs it.

## The rules

### The count

These are proved.

- **Every recommended count comes with a packing of whole copies that exceeds no machine's limits.** It has exactly the services' own copies and their update's extra ones, or just their own between updates. On each machine, they need no more cores or memory than the overhead leaves.
- **A copy that's too large for the machine is named.** The services named are exactly those that don't fit after overhead. If there are none, there's a count. A copy is called too large for every size exactly when it fits on none that's offered.
- **No machine is added for zone loss beyond what the packing needs.** Any smaller count would have fewer machines left than the packing uses, when its largest zone is lost. If the zones are kept even, that's any smaller even count. Only keeping copies apart adds more, and even zones stay even.
- **No packing could use fewer machines than the bound under the working.** With a setting on, that bound is for the whole count, and for even zones if they're kept even.
- **The working adds up to the recommended count.** Its first two steps are the fewest machines that hold the totals, before and after overhead. The next two count the machines of actual packings, without the extra copies and with them. It isn't proved that no tighter packing would close the difference between those two.
- **An update with no extra copies adds no machine,** and the count follows from the packing in "Pack whole copies".

These are decided.

- The count is for the worst moment, when a zone is down and every service that surges is being updated. A surge is rounded up to whole copies for each service.
- Overhead is a fixed amount and a share of each machine, added together.
- Machines are all one size, and are dealt to the zones in turn. With one zone, the count has no spares.
- Neither the order of the services nor their names changes a count or a cost, though the drawings may differ. Tests shuffle and rename drawn services, with and without settings, and compare the working and the verdict on each smaller count.

### Losing a zone

These are proved.

- **A count is called resilient only if, in an update, it fits with each zone removed in turn, and every service has as many staying up as was asked.** With two zones or more, the recommended count and any larger one are resilient, unless too much was asked. With one zone, no count is. A tried count names every service that has too few staying up.
- **A count is said not to fit, or not to be resilient, only if no layout would.** Otherwise the page says only that this layout fails.
- **When a zone is lost, the copies outside it stay put,** at any count. That goes for extra copies too, on purpose, even where a lost own copy is then left out.
- **If there are enough spares, each lost machine's load moves whole to one of them,** and no other running machine changes. Where the drawing between updates is taken from the update's, there have to be enough spares for the update too.

These are decided.

- If there are too few spares, the other lost copies go in any gaps that they fit, starting with those that need the most cores.
- Each lost zone's tab shows how many of each service's copies stayed up, and marks any service with none or too few. That changes the verdict only where a setting asked for more. The tab itself is marked if too few stay up, even where every copy fits.

### Keeping copies apart

Each service has two settings. Both start off, and a cluster with neither is planned for room alone.

- **Must stay up** is how many of its own copies must still be running at the instant that any one zone is lost, before anything restarts. Extra copies don't count, and may go in any zone. A copy that's left out doesn't count either.
- **One to a machine** means that no machine ever has two of its copies, extra ones included.

These are proved.

- **No drawing has two copies of a "One to a machine" service on one machine,** at any count and on any tab, in an update or between them. A copy with no other place is left out.
- **The recommended count and any larger one keep up as many copies as were asked,** in an update and between them. That's checked on every call, so a faulty search would give no answer and not a false one.
- **No layout could keep up more than the page calls possible,** which is the copies less a zone's share of them, rounded up.

These are decided.

- Asking for too much isn't refused, even if it's more than the service has copies. The count, the size table and "Cheapest" are then for keeping the most up. The verdict is "Not resilient" and names the service, and the table says that no size is resilient.
- The working ignores the settings until its last step, "Keep copies apart", which never takes a machine away. The line under it says whether the count is known to be the fewest.
- The recommended count may have too few spares, but a lost zone's copies all still restart. Where filling the gaps would leave one out, the search's own restart is drawn.
- A smaller count is drawn with the copies shared out between the zones that have machines. If that leaves more of them out than a tight packing does with all zones up, the tight one is drawn, and fewer may stay up.

### Updates, and counts that are too small

These are proved.

- **On any count that's called resilient, starting an update moves no own copy,** on any tab. The same goes for the recommended count and any larger one, resilient or not. The extra copies all find room beside the own ones, unless the only zone is down.
- **A copy is left out only if no running machine, as it's drawn, has a place for it.** Another layout might leave out fewer.
- **Own copies come first.** No own copy of any service is left out that would fit on a machine in place of that machine's extra copies, and extra copies take whatever room remains. On a lost zone's tab, that applies only to the spares and the gaps, since the other copies stay put. With all zones up, an update leaves out no more own copies than the same count does between updates. Nothing is rearranged on a tab where every copy fits.
- **The page says that "only the update has to wait" exactly when some extra copies are left out, and no own ones.** Such a count isn't resilient.

These are decided.

- At the recommended count or above, and on a smaller one that's called resilient, the drawing between updates is the update's without its extra copies. A machine that held only those is spare, and the drawing may use more machines than "Pack whole copies" does.
- Any other count is drawn between updates with the tight packing of "Pack whole copies", from which an update may not be able to start. Its two moments are packed separately, so a tab may fit in an update and not between updates. With a zone down, an update may also leave out more own copies than that tab does between updates.
- If the update's packing would leave an own copy out with all zones up, the own copies are drawn where they are between updates, and the extra ones go in the gaps, starting with those that need the most cores. If a lost zone's restart would leave one out, the extra copies that restarted give their places up, and take what's left after the own ones. Nothing picks the own copies so that the fewest are left out.

### Stranded capacity and cost

These are proved.

- **What's called stranded can't be used** by any further copies of the services, while those that are there stay put. That covers a machine's figure, the cluster's and the size table's. The table's is for the recommended count, in an update with all zones up. A machine's parts, and a cluster's, add up to the whole.
- **Each size's count and cost are its own.** Its count is for these services on that size, its cost is that count times its price, and its row in the table has those figures. No size's recommended count costs less than the cheapest's.
- **A size's price is the one that was entered for it, or follows from the prices of a core and a GiB.** Only the custom size can have one entered. Without one, its price is rounded up to a whole cent, and it's compared only while it's picked.

These are decided.

- Stranded capacity is worked out from the drawing, and ignores the two settings. A machine can strand both resources, if some services are short of one and the rest of the other. A gap that's smaller than any copy needs is counted apart, and so are spares.
- The stranded figure may err low. Where a whole copy fits in a gap, part of another counts as use too. So a gap with cores for 1.94 copies of 4 GiB has 7.76 GiB free, though copies could use only 4.
- The starting prices are illustrations, and no provider's list.
- The custom size starts with no price entered. A price that's entered, even 0, stays as it is when the size or the other prices change, and keeps the size in the comparison until the field is emptied. In an older link or save, the price counts as entered if the custom size was in its comparison.

### Saving, links and Undo

These are decided.

- A cluster that comes in a link is kept apart from your own until you save it. Changes to it go in the address, so a reload or Back keeps them.
- Your own cluster keeps every step of its Undo and Redo until you leave or reload the page, wherever links, Back and Forward take you. Only another tab's change ends them, since Undo would erase it. While a link is shown, Undo changes only the link's cluster, and those steps end when you leave that link.
- If the saved cluster can't be read, the page shows the shop, with a notice that stays until it's dismissed or something is changed. Dismissing it leaves the saved text alone, so the notice is back at the next visit. A sound link has no notice until "Back to mine".
- An example replaces all of the inputs, prices included. The page asks first, unless they're an example that hasn't been changed.

### Forced colors

In a high-contrast theme, the bars, swatches and lamps keep their own colors, in a frame of the theme's, since a theme has too few to tell 12 services apart. Everything else follows the theme.

### Limits

- There can be 12 services of 500 copies each. Every size is packed again at each key. That took under a tenth of a second for a few services, about 0.7 seconds at those limits, and about a second there with settings on.
- The search needn't find the fewest machines, since a quick answer matters more. It usually does, but a count of any size may be high, and not always slightly. The page says whenever its packing may not be the tightest, but the size table and "Cheapest" don't. site/src/views/search_limits.tests has the clusters behind the first two of these.
  - A cluster of about 20 machines can be one or two high, and a smaller tried count can then turn out resilient, such as 20 where 21 are recommended, or 16 in place of 18 in even zones.
  - A nearly perfect fit can be missed by almost an eighth. Services that were cut from 64 full machines get a count of 107, where 96 would do.
  - With a setting on, and above some 300 to 1,000 machines, depending on the zones, the count relies on spares alone.
- With a setting on, the bound doesn't see which copies can share a machine once they're spread. So the page may say that a longer search might find a smaller count where none would, and call such a count "not shown to be resilient".
- Mebibytes are rounded up, by less than a thousandth of a GiB for each copy, which errs on the safe side. So 64Mi is 0.063, and 128 such copies take two machines of 8 GiB and not one. The answers and proofs are for the rounded figure, which the field shows.
- The page doesn't limit disks, ports or a machine's number of copies. A real scheduler may pack less tightly.

## The code

| In site/src | What's there |
|-|-|
| rules/ | These are the rules, with their claims. Start at plan.stet for the count, and at moments.stet for the way from a plan to a drawing. order.stet keeps the rows' order out of the count. |
| rules/layout/ | These parts of layout.stet lose each zone, take the extra copies out and put own copies first. |
| rules/promises/ | These lemmas state the proved rules above that span several functions. The others are claims on a function or a type, in rules/, comparison.stet and scene.stet. |
| rules/proofs/ | These lemmas are only steps toward other claims. |
| search/ | It proposes packings by two greedy rules, and by a cutting-stock relaxation when those fall short of the bound. For the settings, start at apart.stet, which shares a packing out between the zones and then squeezes it onto fewer machines. |
| sheet.stet | It has the inputs that are shown, which come from own_cluster.stet or linked_cluster.stet. Each of those has its own Undo, from undo_history.stet. |
| answers.stet, drill.stet | They have the rest of the state: each size's quote, and the situation that's drawn. |
| views/ | These are the views, with their styles. |
| the other files | These are plain functions between the rules and the views. |
| helpers.tests, rules/fixtures.tests | The first has the steps that page tests share, and the second builds services, copies and plans for any test. Other tests are named for their module or their subject. |

The page uses Stet's look, data table, tabs, menus, dialog, tooltips, toasts, icons and undo. The services aren't in the data table's `grid`, because that keeps an edit only at Enter or Tab, and here the answer follows each key. The working and a machine's sums are short lists in a fixed order, with nothing to sort or filter, so they aren't data tables either.
