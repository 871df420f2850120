# Servers With One Zone Down

A web page that counts the machines a cluster needs after system overhead, rolling updates and the loss of a zone, and shows the capacity that's left stranded. It runs in the browser, with no server.

Enter your services, and pick a machine size and a number of zones. The page draws every machine with its copies, shows the working from the naive total to the count, and compares the cost on 18 sizes and one of your own. Take each zone down with the tabs, click a machine for its sums, or try a smaller count to see which copies are left out. Fields take `250m` and `512Mi` as well as decimals. Your inputs are saved in the browser, and "Copy link" shares them.

    stet run --watch    # serves it at http://127.0.0.1:8080
    stet test           # runs the tests, some of them in Chromium
    stet prove          # proves the claims
    stet release        # writes the site to site/dist

It's written in Stet, whose pages are experimental. It has only been tried in Chromium.

## Keeping copies apart

Each service has two settings. Both start off, and a cluster with neither is planned for room alone.

- **Must stay up** is how many of its own copies must still be running at the instant that any one zone is lost, before anything restarts. An update's extra copies don't count, and may go in any zone.
- **One to a machine** means that no machine ever has two of its copies, extra ones included, even after a zone is lost. At a count that's too small, a copy with no place is left out.

The recommended count keeps both, and so does any larger one. A lost zone's copies all still restart, in the gaps if there are too few spare machines. The working's steps ignore the settings until a last one, "Keep copies apart", which never takes a machine away.

The most that can stay up is the copies less a zone's share of them, rounded up. If you ask for more, the count keeps that most up, the verdict is "Not resilient" and names the service, and the size table says that no size is resilient.

Each lost zone's tab shows how many of each service's copies stayed up, and marks any with none or too few. Only a setting changes the verdict. Stranded capacity is worked out from the drawing, and ignores the settings.

## When a count is too small

During an update, the services' own copies come first, on every tab. An extra copy is given a place only if no own copy that's left out, of any service, could have had it, or could have had the place of several extra copies on that machine. Extra copies still take whatever room remains. With all zones up, an update leaves out no more own copies than the same count does between updates. A tab on which every copy fits isn't rearranged.

A drawing that leaves out extra copies and no others says "Every service has all of its own copies, so only the update has to wait." Such a count still isn't resilient.

**Open question: should losing a zone stop the extra copies outside it?** Today it doesn't, since losing a zone moves no copy outside it. An extra copy that's already running in another zone keeps its place, even if one of the lost own copies could have used it. So on a lost zone's tab, own copies come first only for the spare machines and the gaps.

## The rules, and what's proved

These are proved for every answer that's given, in site/src/rules, comparison.stet and scene.stet. That the search always ends with one is only tested.

- **Every recommended count comes with a packing of whole copies that exceeds no machine's limits.** The packing has exactly the copies that the services and their update need, and the one between updates has exactly the services' own. On each machine, they add up to no more than the overhead leaves, of processors and of memory.
- **A cluster is called resilient only if it fits with each zone removed in turn, and every service has as many staying up as was asked.** For each zone there's a layout with every copy on a machine and none in that zone. With two zones or more, the recommended count and any larger one pass that test unless too much was asked, and with one zone no count does. A tried count names every service that has too few staying up.
- **No drawing has two copies of a "One to a machine" service on one machine,** at any count, in an update or between them, with all zones up or any one down.
- **The recommended count and any larger one keep up what was asked, or else the most that's possible,** in an update and between them. No layout could keep more up than that most. A search proposes the layouts, and this rule and their fit are checked on every call, so a faulty search would give no answer and not a false one. That it always passes is only tested.
- **A copy that's too large for the machine is named.** The services named are exactly those that don't fit after overhead. If there are none, there's a count. A copy is called too large for every size exactly when it fits on none that's offered.
- **No packing could use fewer machines than the page's bound.** The search only proposes that bound. It's checked in whole numbers on every call, by code that's proved to accept no false one. If the check refuses it or runs out of steps, a weaker bound is used.
- **A count is said not to fit, or not to be resilient, only if no layout would.** The machines that are running are then fewer than the bound, or than the copies of a "One to a machine" service, or they're in too few zones for what must stay up. Otherwise the page says only that this layout fails. Either way, a copy that's left out has a place on none of the running machines as they're drawn. Another arrangement might leave out fewer, so the page gives that number only as this packing's.
- **With a setting on, a count is called the fewest only if no layout could use fewer,** or none in even zones if they're kept even.
- **Starting an update moves no running copy,** at the recommended count or above, with all zones up or any one down. Between updates, each machine has the copies that it has in the update, less the extra ones. Those all find room, unless the only zone is down.
- **When a zone is lost, the copies outside it stay put,** at any count. If there are enough spare machines, the lost loads move to them whole, and no other running machine changes. At the recommended count or above, it's the update's spares that have to be enough.
- **In an update, no own copy is left out that could have had the place of a machine's extra copies,** one of them or all together, at any count. With a zone down, that's of the extra copies that restarted, since the others stay put. With all zones up, an update leaves out no more own copies than the same count does between updates. Putting own copies first changes no drawing in which every copy already fitted.
- **Only the update is said to wait exactly when some extra copies are left out and no own ones.** Every service then has all of its own copies on running machines, and the count isn't resilient. That the sentence is drawn when the rule says so is only tested.
- **No machine is added for zone loss without need.** When its largest zone is lost, any smaller cluster has fewer machines left than the packing uses. If the zones are kept even, that's true of any smaller even cluster. That's the count before copies are kept apart. Only a setting adds to it, and even zones stay even.
- **What's called stranded can't be used.** No further copies of the services could reach it, while those that are there stay put. That covers a machine's figure, the cluster's and the size table's, which is the cluster's at the recommended count in an update with every zone up. A machine's parts, and a cluster's, add up to the whole. How a cluster's total is split between overhead, spare and free room, and between running and extra copies, is only tested.
- **Each size's count and cost are its own.** Its plan is for that size and these services, its cost is its count times its price, and its row in the table has those figures. A listed size is priced by its cores and its memory. No size's recommended count costs less than the cheapest's.
- **A size's price is the one that was entered for it, or follows from the prices of a core and a GiB.** The custom size has the price that was entered, or else its cores and GiB at those prices, with the sum rounded up to a whole cent. With no price entered, it's compared only while it's picked. That a price counts as entered only when someone typed it, or an older link or save compared it, is only tested.
- **Each step of the working has the count that it names.** The first two are the fewest machines that hold the totals, before and after overhead. The last is the recommended count, and what the steps add comes to that count.

These are only tested.

- **How tight the packing and the bound are.** A search in site/src/search proposes both, so a poor search can waste machines or say "might fit" too often, but can't overfill a machine or give a false bound. Both are compared with trying every packing on small problems, with small and with real amounts. On large ones, and where the search runs out of steps, tests see that the check accepts its bound.
- **How few machines keep copies apart.** On small problems, the count is compared with trying every layout and every restart, and has always been the fewest. On large ones, tests see that it's close to the search's own floor.
- **That no step of the working takes machines away,** and the cost that's shown beside each step.
- **Everything on the page.** The proofs stop at the values that the views are given. Reading the fields, passing the inputs and the right packing to the rules, the drawing, the marks for too few staying up, the words, the saving from a cheaper size, undo, links and saved inputs are only tested. Page tests read the figures back and compare them with answers worked out by hand.

## What it decides where the brief is silent

- The count is for the worst moment, when a zone is down and every service that surges is being updated. A surge is rounded up to whole copies for each service.
- Overhead is a fixed amount and a share of each machine, added together.
- Machines are all one size, and are dealt to the zones in turn. When a zone is lost, its machines' loads move whole to spare ones, and the other copies stay put. If a count that's being tried has too few spares, the other lost copies go in any gaps that they fit, those that need the most processors first. If that leaves an own copy out, the extra copies that restarted give their places up, and take what's left after the own ones. With a setting on, the recommended count may have too few spares as well, and where those gaps would leave a copy out, the search's own restart is drawn.
- At the recommended count or above, the drawing between updates is the update's without its extra copies, so a machine that held only those is spare. It may use more machines than the working's "Pack whole copies", which is the tight packing. A smaller count is drawn with the tight packing, and an update may not be able to start from that.
- If the update's packing would leave an own copy out with all zones up, the own copies are drawn where they are between updates, and the extra ones go in the gaps, those that need the most processors first. Nothing picks the own copies so that the fewest are left out. With a zone down, an update may leave out more of them than the same tab does between updates.
- With a setting on, a smaller count is drawn with the copies shared out between the zones that have machines. If that leaves more of them out than a tight packing does with all zones up, the tight one is drawn, and fewer may stay up. A copy that's left out doesn't count as staying up. A tab is marked if too few stay up, even where every copy fits.
- With a setting on, the line under the working says whether the count is known to be the fewest. Its bound doesn't see which copies can share a machine once they're spread, so it may say that a longer search might find a smaller count where none would, and call such a count "not shown to be resilient".
- Asking for too much isn't refused, even if it's more than the service has copies. The size table's counts and "Cheapest" are then for keeping the most up.
- With one zone, the count has no spare machines and is marked as not resilient.
- Stranded capacity is what no further copies of your services could use on a working machine, because the other resource runs out first. A machine can strand both, if some services are short of one and the rest of the other. A gap that's smaller than any copy needs is counted apart, and so are empty machines.
- The stranded figure may err low, and never high. Where a whole copy fits in a gap, part of another counts as use too. So a gap with cores for 1.94 copies of 4 GiB has 7.76 GiB free, though copies could use only 4, and the stranded figure is that much lower.
- A large cluster's count may be slightly high, since a quick answer matters more. A far longer search saved machines for about 1 in 50 drawn plans of up to 12 services, and at most 7, of 354. The page says whenever its packing may not be the tightest, but the size table and "Cheapest" don't. With settings on, a search 50 times as long saved a machine or two for about 1 in 1,000 drawn plans of 5 services, and 1 in 75 of 10. Above some 300 to 1,000 machines, depending on the zones, the count relies on spares alone, and trying one fewer can turn out resilient.
- Mebibytes are rounded up, by less than a thousandth of a GiB for each copy, which errs on the safe side. So 64Mi is 0.063, and 128 such copies take two machines of 8 GiB and not one. The answers and proofs are for the rounded figure, which the field shows.
- It keeps a service's copies apart only where a setting asks it to, and doesn't limit disks, ports or a machine's number of copies. A real scheduler may pack less tightly.
- A cluster that comes in a link is kept apart from your own until you save it. Changes to it go in the address, so a reload or Back keeps them.
- If the saved cluster can't be read, the page shows the shop, with a notice that stays until it's dismissed or something is changed. Dismissing it leaves the saved text alone, so the notice is back at the next visit. A sound link has no notice until "Back to mine".
- An example replaces all of the inputs, prices included. The page asks first, unless they're an example that hasn't been changed.
- The custom size starts with no price entered. A price that's entered, even 0, stays as it is when the size or the other prices change, and keeps the size in the comparison until the field is emptied. In an older link or save, the price counts as entered if the custom size was in its comparison.
- The starting prices are illustrations, and no provider's list.
- There can be 12 services of 500 copies each. Every size is packed again at each key, which took under a tenth of a second for a few services, and about 0.7 seconds at those limits, or about a second with settings on.

## The code

| In site/src | |
|-|-|
| rules/ | The proved rules. Start at plan.stet. For a count that's too small, start at moments.stet. The lemmas for bound.stet, own_first.stet and uptime.stet are in proofs/. |
| search/ | Two greedy rules, and a cutting-stock relaxation for when they fall short of the bound. For the settings, start at apart.stet, which shares a packing out between the zones and then squeezes it onto fewer machines. |
| sheet.stet, drill.stet | The state: the inputs, and the situation that's drawn. |
| views/ | The views, each with its styles. |
| the other files | Plain functions between the rules and the views. |

The page uses Stet's look, data table, tabs, menus, dialog, tooltips, toasts, icons and undo. The services aren't in the data table's `grid`, because that keeps an edit only at Enter or Tab, and here the answer follows each key. The working and a machine's sums are short lists in a fixed order, with nothing to sort or filter, so they aren't data tables either.
