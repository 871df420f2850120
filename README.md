# Servers With One Zone Down

A web page that counts the machines a cluster needs after system overhead, rolling updates and the loss of a zone, and shows the capacity that's left stranded. It runs in the browser, with no server.

Enter your services, and pick a machine size and a number of zones. The page draws every machine with its copies, shows the working from the naive total to the count, and compares the cost on 18 sizes and one of your own. Take each zone down with the tabs, click a machine for its sums, or try a smaller count to see which copies are left out. Fields take `250m` and `512Mi` as well as decimals. Your inputs are saved in the browser, and "Copy link" shares them.

    stet run --watch    # serves it at http://127.0.0.1:8080
    stet test           # runs the tests, some of them in Chromium
    stet prove          # proves the claims
    stet release        # writes the site to site/dist

It's written in Stet, whose pages are experimental. It has only been tried in Chromium.

## The rules, and what's proved

These are proved in site/src/rules, for every answer that's given. That the search always ends with one is only tested.

- **Every recommended count comes with a packing of whole copies that exceeds no machine's limits.** The packing has exactly the copies that the services and their update need. On each machine, they add up to no more than the overhead leaves, of processors and of memory.
- **A cluster is called resilient only if it fits with each zone removed in turn.** For each zone there's a layout with every copy on a machine and none in that zone. With two zones or more, the recommended count always passes that test.
- **A copy that's too large for the machine is named.** The services named are exactly those that don't fit after overhead. If there are none, there's a count.
- **No machine is added for zone loss without need.** Given the packing, any smaller cluster falls short when its largest zone is lost. Keeping the zones even can add more.
- **What's called stranded can't be used.** No further copies of the services could reach it. A machine's parts, and a cluster's, add up to the whole.

These are only tested.

- **How tight the packing is.** A search in site/src/search proposes it, and the proved code places the copies, so a poor search can waste machines but can't overfill one. The page says either that no packing could use fewer machines, or how few one might. The search and that bound are compared with trying every packing, on small problems.
- **The working's steps and the prices,** except that the last step is proved to be the recommended count, and the cheapest size to be picked from the costs correctly.
- **Everything on the page:** reading the fields, the drawing, the words (such as "too large for every size"), whether an unusable gap is called stranded or too small for any copy, saving, undo and links. Page tests read the figures back and compare them with answers worked out by hand.

## What it decides where the brief is silent

- The count is for the worst moment, when a zone is down and every service that surges is being updated. A surge is rounded up to whole copies for each service.
- Overhead is a fixed amount and a share of each machine, added together.
- Machines are all one size, and are dealt to the zones in turn. When a zone is lost, its machines' loads move whole to spare ones, and the other copies stay put.
- With one zone, the count has no spare machines and is marked as not resilient.
- Stranded capacity is what no further copies of your services could use on a working machine, because the other resource runs out first. A gap that's smaller than any copy needs is counted apart, and so are empty machines.
- It plans room, and not uptime. It doesn't keep a service's copies apart, or limit disks, ports or copies per machine. A real scheduler may pack less tightly.
- The starting prices are illustrations, and no provider's list.
- There can be 12 services of 500 copies each. Every size is packed again at each key, which took under a tenth of a second for a few services, and about 0.7 seconds at those limits.

## The code

| In site/src | |
|-|-|
| rules/ | The proved rules. Start at plan.stet. |
| search/ | Two greedy rules, and a cutting-stock relaxation for when they fall short of the bound. |
| sheet.stet, drill.stet | The state: the inputs, and the situation that's drawn. |
| views/ | The views, each with its styles. |
| the other files | Plain functions between the rules and the views. |

The page uses Stet's look, data table, tabs, menus, tooltips, toasts, icons and undo. The services aren't in the data table's `grid`, because that keeps an edit only at Enter or Tab, and here the answer follows each key. The working and a machine's sums are short lists in a fixed order, with nothing to sort or filter, so they aren't data tables either.
